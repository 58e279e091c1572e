// All that a shot's screen shows. It's one query, so the button, the summary and the log agree.
import time
import server/backend { Now, User }
import ../share/standing { Standing }
import ./forecast
import ./forecast { Forecast }
import ./frame_log
import ./frame_log { Entry, Tap }
import ./late_entries
import ./log_lines
import ./log_lines { Line }
import ./marks { as_if_called }
import ./plan { Plan }
import ./progress
import ./progress { Point }
import ./roles
import ./state { Crew, State, as_viewer }

// The rest are on the log's own screen, so that a weak signal has little to carry.
const lines_shown = 20

// Someone else's frame, which any tap is for until `ends_at`, by the server's clock. `time_left` is
// how far off that was when this was sent. `tap` is the one that made the frame.
pub data JustLogged { tap: Tap, author: Text, ends_at: Moment, time_left: time.Milliseconds }

pub data Board {
  id: Text,
  plan: Plan,
  now: Moment,  // by the server's clock, so that every phone gives the same answer
  is_sample: Bool,
  is_on_set: Bool,
  is_rolling: Bool,
  may_direct: Bool,
  forecast: Forecast,
  next: Tap,
  just_logged: JustLogged?,
  lines: List<Line>,  // newest first
  progress: List<Point>,
  standing: Standing,  // for carrying on without a signal
}

// Without an id this is for the shot on set, and is none if there isn't one.
export query show(user: User, db: State, now: Now, shot_id: Text?) -> Board? {
  // The crew are shown the shot that they ask for.
  claim every asked: Text {
    if roles.is_crew(user.role)
        and db.plan_of(asked) is not none
        and (shot_id == asked or (shot_id is none and db.is_on_set(asked))) {
      succeeds and result?.id == asked
    }
  }

  claim if succeeds
      and result is some(board)
      and db.is_valid()
      and db.timeline(as_viewer(user), board.id) returns saved {
    marked = db.marks_of(as_viewer(user), board.id)
    board.plan == db.plan_of(board.id)
      and board.is_on_set == db.is_on_set(board.id)
      and board.forecast
        == forecast.of(board.plan, as_if_called(saved, marked), board.is_on_set, now)
      and board.forecast.made == frame_log.frame_count(saved)
      and board.is_rolling == (board.is_on_set and frame_log.rolling_since(saved) is not none)
      and board.next == Tap {
        number: frame_log.frame_count(saved) + 1,
        rewinds_seen: frame_log.rewind_count(saved),
      }
      and board.just_logged == just_logged(db, as_viewer(user), saved, now)
      and board.lines.size == min(saved.size, 20)
      and log_lines.are_newest(board.lines, saved, marked)
  }

  crew = as_viewer(user)
  id = shot_id else try db.shot_on_set(crew)
  (shot, log, marks) = (db.shot(crew, id), db.timeline(crew, id), db.marks_of(crew, id))
  is_on_set = db.shot_on_set(crew) == id
  is_rolling = is_on_set and frame_log.is_rolling(log)
  (next, same_photo) = (frame_log.next_tap(log), just_logged(db, crew, log, now))
  (lines, points) = (log_lines.newest(db, crew, log, marks, lines_shown), progress.points(log))

  with_breaks = as_if_called(log, marks)  // This comes last, so that the log needn't be copied.
  Board {
    id,
    plan: shot.plan,
    now: now.round_down(10s),  // A board that hasn't changed isn't sent again.
    is_sample: shot.is_sample,
    is_on_set,
    is_rolling,
    may_direct: crew.is_director,
    forecast: forecast.of(shot.plan, with_breaks, is_on_set, now),
    next,
    just_logged: same_photo,
    lines,
    progress: points,
    standing: late_entries.standing_in(with_breaks, :member(crew.id)),
  }
}

fn just_logged(db: State, crew: Crew, log: [Entry], now: Moment) -> JustLogged? {
  spec first = frame_log.just_logged(log, :member(crew.id), now)
  claim (result is none) == (first is none)
  claim if frame_log.is_in_order(log) and first is some(at) and result is some(shown) {
    shown.tap.number == log[at].count
      and shown.author == db.name_of(crew, log[at].author)
      and shown.ends_at == log[at].at + 5s
      and shown.time_left.micros() == log[at].at.micros() + 5_000_000 - now.micros()
  }

  position = try frame_log.just_logged(log, :member(crew.id), now)
  frame = log[position]
  JustLogged {
    tap: frame_log.next_tap(log[..position]),
    author: db.name_of(crew, frame.author),
    ends_at: frame.at + frame_log.same_photo_time,
    time_left: frame_log.same_photo_time - (now - frame.at),
  }
}
