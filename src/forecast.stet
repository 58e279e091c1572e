// Whether the shot will be finished before the light goes, and what to cut if it won't.
import time
import ./frame_log
import ./frame_log { Entry }
import ./pace
import ./pace { Pace }
import ./plan { Plan }

pub type Outlook =
  | finished(at: Moment)
  | out_of_light
  | no_pace_yet
  | in_time(finish: Moment)
  | behind(finish: Moment, frames_to_cut: Size)

pub data Forecast { made: Size, needed: Size, pace: time.Milliseconds?, outlook: Outlook }

pub fn of(plan: Plan, log: [Entry], now: Moment) -> Forecast {
  claim result.made == (log.last()?.count else 0)
  claim result.needed == max(plan.target - result.made, 0)
  claim (result.outlook is :finished(_)) == (result.made >= plan.target)

  // Nobody is told that they'll make it when they won't, or to cut frames that are already shot.
  claim if result.outlook is :in_time(finish) { now <= finish <= plan.cutoff }
  claim if result.outlook is :behind(finish, cut) {
    finish >= plan.cutoff and 1 <= cut <= result.needed
  }

  made = frame_log.frame_count(log)
  needed = max(plan.target - made, 0)
  recent_pace = pace.recent(log)
  outlook: Outlook = if needed == 0 {
    :finished(log[frame_log.film(log)[plan.target - 1]].at)
  } else if now >= plan.cutoff {
    :out_of_light
  } else if recent_pace is some(each_frame) {
    Schedule(log, each_frame, now).outlook(needed, plan.cutoff)
  } else {
    :no_pace_yet
  }

  Forecast { made, needed, pace: recent_pace, outlook }
}

// The frames to come. The first is expected at `next`, and the rest follow at `pace`.
type Schedule { next: Moment, pace: Pace }

// The time already spent on the next frame counts toward it. So the finishing time holds still
// while the crew keep their pace, and slips only once a frame is overdue.
fn Schedule.new(log: [Entry], each_frame: Pace, now: Moment) -> Schedule {
  began = match log.last_where(entry => entry.kind is :frame) {
    some(latest) if frame_log.is_rolling(log) => latest.at
    else => now
  }

  Schedule { next: max(began + each_frame, now), pace: each_frame }
}

fn Schedule.outlook(self, needed: Size, cutoff: Moment) -> Outlook {
  require needed > 0

  // The cut is enough, and one frame less wouldn't be.
  claim if result is :behind(_, cut) {
    @has_time_for(needed - cut, cutoff) and not @has_time_for(needed - cut + 1, cutoff)
  } else {
    result is :in_time(_) and @has_time_for(needed, cutoff)
  }

  finish = @next + @pace * (needed - 1)
  frames_that_fit = if cutoff < @next { 0 } else { (cutoff - @next) / @pace + 1 }
  if needed <= frames_that_fit {
    :in_time(finish)
  } else {
    :behind(finish, needed - frames_that_fit)
  }
}

spec fn Schedule.has_time_for(self, frames: Int, cutoff: Moment) -> Bool {
  frames == 0 or @next.micros() + (frames - 1) * @pace.micros() <= cutoff.micros()
}
