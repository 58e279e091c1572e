// Whether the shot will be finished before the light goes, and what to cut if it won't.
import time
import ../share/outlook
import ../share/outlook { Outlook, latest_micros }
import ./frame_log
import ./frame_log { Entry, is_in_order, is_in_film, rolling_since }
import ./pace
import ./plan { Plan }

pub data Forecast { made: Size, needed: Size, pace: time.Milliseconds?, outlook: Outlook }

pub fn of(plan: Plan, log: [Entry], is_on_set: Bool, now: Moment) -> Forecast {
  claim result.made == (log.last()?.count else 0)
  claim result.needed == max(plan.target - result.made, 0)
  claim result.pace == pace.recent(log)
  claim (result.outlook is :finished(_)) == (result.made >= plan.target)

  // A finish that's called in time is by the cutoff, and nobody is told to cut frames already shot.
  claim if result.outlook is :in_time(finish) { now <= finish <= plan.cutoff }
  claim if result.outlook is :behind(finish, cut) {
    finish >= plan.cutoff and 1 <= cut <= result.needed
  }

  claim if is_in_order(log) and plan.cutoff.micros() < latest_micros {
    result.has_true_outlook(plan, log, is_on_set, now)
  }

  made = frame_log.frame_count(log)
  needed = max(plan.target - made, 0)
  recent_pace = pace.recent(log)
  prospect: Outlook = if needed == 0 {
    :finished(log[frame_log.film(log)[plan.target - 1]].at)
  } else {
    outlook.of(needed, recent_pace, began_posing(log, is_on_set, now), plan.cutoff, now)
  }

  Forecast { made, needed, pace: recent_pace, outlook: prospect }
}

fn began_posing(log: [Entry], is_on_set: Bool, now: Moment) -> Moment {
  claim result == posing_since(log, is_on_set, now)

  match frame_log.newest_frame_time(log) {
    some(at) if is_on_set and frame_log.is_rolling(log) => at
    else => now
  }
}

// What each outlook means. Just one fits any forecast.
pub spec fn Forecast.has_true_outlook(
  self,
  plan: Plan,
  log: [Entry],
  is_on_set: Bool,
  now: Moment,
) -> Bool {
  cutoff = plan.cutoff.micros()
  is_shooting = @needed > 0 and now < plan.cutoff
  began = posing_since(log, is_on_set, now)
  last_due = @due(@needed, began, now)
  match @outlook {
    :finished(at) => any position, entry in log {
      is_in_film(log, position) and entry.count == plan.target and entry.at == at
    }
    :out_of_light => @needed > 0 and now >= plan.cutoff
    :no_pace_yet => is_shooting and @pace is none
    :in_time(finish) =>
      is_shooting and @pace is not none and finish.micros() == last_due and last_due <= cutoff
    :behind(finish, cut) => {
      kept = @needed - cut
      is_enough = kept == 0 or @due(kept, began, now) <= cutoff
      is_least = @due(kept + 1, began, now) > cutoff
      is_shooting
        and @pace is not none
        and finish.micros() == min(last_due, latest_micros)
        and is_enough
        and is_least
    }
  }
}

// When work on the next frame began. On a break or off the set, it can't begin before now.
pub spec fn posing_since(log: [Entry], is_on_set: Bool, now: Moment) -> Moment {
  if is_on_set { rolling_since(log) else now } else { now }
}

// When this many more frames will have been taken, in microseconds.
pub spec fn Forecast.due(self, frames: Int, began: Moment, now: Moment) -> Int {
  each_frame = @pace?.micros() else 0
  max(began.micros() + each_frame, now.micros()) + (frames - 1) * each_frame
}

// A director who takes the cut at once isn't asked for another, and one who takes less is.
pub proof fn the_cut_is_just_enough(
  plan: Plan,
  shorter: Plan,
  log: [Entry],
  is_on_set: Bool,
  now: Moment,
) {
  require is_in_order(log) and plan.cutoff.micros() < latest_micros
  require shorter.cutoff == plan.cutoff
  claim if of(plan, log, is_on_set, now).outlook is :behind(_, cut) {
    (of(shorter, log, is_on_set, now).outlook is :in_time(_) | :finished(_))
      == (shorter.target <= plan.target - cut)
  }
}
