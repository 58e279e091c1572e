// All that a shot's screen shows. It's one query, so the button, the summary and the log agree.
import server/backend { Now, User }
import ./forecast
import ./forecast { Forecast }
import ./frame_log
import ./frame_log { Tap }
import ./log_lines
import ./log_lines { Line }
import ./plan { Plan }
import ./progress
import ./progress { Point }
import ./state { State, as_viewer }

// The rest are on the log's own screen, so that a weak signal has little to carry.
const lines_shown = 20

pub data Board {
  id: Text,
  plan: Plan,
  now: Moment,  // by the server's clock, so that every phone gives the same answer
  is_sample: Bool,
  is_on_set: Bool,
  is_rolling: Bool,
  may_direct: Bool,
  forecast: Forecast,
  next: Tap,
  lines: List<Line>,  // newest first
  progress: List<Point>,
}

// Without an id this is for the shot on set, and is none if there isn't one.
export query show(user: User, db: State, now: Now, shot_id: Text?) -> Board? {
  crew = as_viewer(user)
  id = shot_id else try db.shot_on_set(crew)
  (shot, log) = (db.shot(crew, id), db.log(crew, id))
  Board {
    id,
    plan: shot.plan,
    now: now.round_down(10s),  // A board that hasn't changed isn't sent again.
    is_sample: shot.is_sample,
    is_on_set: db.shot_on_set(crew) == id,
    is_rolling: frame_log.is_rolling(log),
    may_direct: crew.is_director,
    forecast: forecast.of(shot.plan, log, now),
    next: frame_log.next_tap(log),
    lines: log_lines.newest(db, crew, log, lines_shown),
    progress: progress.points(log),
  }
}
