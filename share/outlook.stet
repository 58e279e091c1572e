// Whether the frames that are still needed fit in the daylight. The server works this out, and so
// does a phone that's out of touch.
import ./timings { Pace }

pub type Outlook =
  | finished(at: Moment)
  | out_of_light
  | no_pace_yet
  | in_time(finish: Moment)
  | behind(finish: Moment, frames_to_cut: Size)

// The latest Moment is 18,000 years away, and any later finish is given as that.
pub const latest_micros = 1 << 59

// `began` is when work on the next frame began.
pub fn of(needed: Size, pace: Pace?, began: Moment, cutoff: Moment, now: Moment) -> Outlook {
  require needed > 0

  if now >= cutoff { return :out_of_light }
  Schedule(began, pace else return :no_pace_yet, now).outlook(needed, cutoff)
}

// The frames to come. The first is expected at `next`, and the rest follow at `pace`.
type Schedule { next: Moment, pace: Pace }

// The time already spent on the next frame counts toward it. So the finishing time holds still
// while the crew keep their pace, and slips only once a frame is overdue.
fn Schedule.new(began: Moment, each_frame: Pace, now: Moment) -> Schedule {
  Schedule { next: max(began + each_frame, now), pace: each_frame }
}

fn Schedule.outlook(self, needed: Size, cutoff: Moment) -> Outlook {
  require needed > 0

  // The cut is enough, and one frame less wouldn't be.
  claim if result is :behind(_, cut) {
    @has_time_for(needed - cut, cutoff) and not @has_time_for(needed - cut + 1, cutoff)
  } else {
    result is :in_time(_) and @has_time_for(needed, cutoff)
  }

  claim if result is :in_time(finish) | :behind(finish, _) {
    finish.micros() == min(@next.micros() + (needed - 1) * @pace.micros(), latest_micros)
  }

  finish = @next + @pace * (needed - 1)
  frames_that_fit = if cutoff < @next { 0 } else { (cutoff - @next) / @pace + 1 }
  if needed <= frames_that_fit {
    :in_time(finish)
  } else {
    :behind(finish, needed - frames_that_fit)
  }
}

spec fn Schedule.has_time_for(self, frames: Int, cutoff: Moment) -> Bool {
  frames == 0 or @next.micros() + (frames - 1) * @pace.micros() <= cutoff.micros()
}
