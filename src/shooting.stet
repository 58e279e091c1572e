// What the crew do on set.
//
// `log_frame` and `call_break` are the rules for a prompt press, and today's page reaches them
// through presses.stet. They're exported only for a page that's still open from an older release.
import calls
import server/backend { Tx }
import ../share/timings { shortest_markable_wait }
import ./frame_log
import ./frame_log { Clash, Entry, Kind, Tap, frame_count, rewind_count, rolling_since }
import ./pace
import ./roles
import ./state { Crew, State, as_crew, as_director }
import ./timeline

// A tap names its frame, so that two people who log the same one can't make two. But just after
// someone else's frame it's for that one, whichever it names. Only an older page calls this route.
export mutation log_frame(edit db: State, edit tx: Tx, id: Text, tap: Tap) {
  spec may_log = roles.is_crew((old tx).role) and (old db).is_on_set(id)
  claim every saved: List<Entry> {
    if (old db).is_valid() and (old db).has_log(id, saved) {
      is_next = tap.number == frame_count(saved) + 1 and tap.rewinds_seen == rewind_count(saved)
      is_too_soon = any at in 0..saved.size {
        frame_log.is_just_logged(saved, at, :member(tx.user_id), tx.now)
      }

      succeeds == (may_log and is_next and not is_too_soon)
    }
  }

  claim if (old db).is_valid() and succeeds {
    db.has_added(old db, id, signed(tx, :frame, tap.number))
  }

  // Whoever is second is told the name on the frame that `clash` points to.
  claim if may_log and as_crew(old tx) returns caller and (old db).log(caller, id) returns saved {
    if frame_log.clash(saved, tap) is some(:taken(first))
        and saved.get(first) is some(frame)
        and frame.author != :member(tx.user_id) {
      name = (old db).name_of(caller, frame.author)
      fails calls.CallError(refusal) and refusal.message.starts_with("{name} got there first")
    }
  }

  // Within five seconds of someone else's frame, they're told that name, whichever number they
  // send.
  claim if may_log and as_crew(old tx) returns caller and (old db).log(caller, id) returns saved {
    if frame_log.just_logged(saved, :member(tx.user_id), tx.now) is some(first) {
      name = (old db).name_of(caller, saved[first].author)
      fails calls.CallError(refusal) and refusal.message.contains("{name} got there first")
    }
  }

  // A tap for an older number than the newest may have been for a new photo, so it's told what to
  // do.
  claim if may_log and as_crew(old tx) returns caller and (old db).log(caller, id) returns saved {
    if frame_log.is_in_order(saved) and 1 <= tap.number < frame_count(saved) {
      advice = "This tap wasn't logged, and frame {frame_count(saved) + 1} is next."
      fails calls.CallError(refusal) and refusal.message.contains(advice)
    }
  }

  crew = as_crew(tx)
  log = log_on_set(db, crew, id)
  clash = frame_log.clash(log, tap)
  if frame_log.just_logged(log, :member(crew.id), tx.now) is some(first) {
    fail calls.invalid(explain_too_soon(db, crew, log, tap, clash, first))
  }

  if clash is some(reason) { fail calls.invalid(explain(db, crew, log, tap, reason)) }
  db.add_frame(crew, id, tx.now)
}

// Nothing calls this. It proves that of two taps in a row for one number, whoever sends them and
// whatever they've seen, no more than one is accepted.
pub fn two_taps_make_one_frame(
  edit db: State,
  edit first: Tx,
  edit second: Tx,
  id: Text,
  tap: Tap,
  rewinds_seen: Int,
) -> Bool fails nothing {
  claim if (old db).is_valid() { result }

  log_frame(edit db, edit first, id, tap) catch _ { return true }
  log_frame(edit db, edit second, id, Tap { ..tap, rewinds_seen }) catch _ { return true }
  false
}

// Nor does anything call this. It proves that two people who tap within five seconds don't make two
// frames, whichever numbers their phones send.
pub fn one_photo_makes_one_frame(
  edit db: State,
  edit first: Tx,
  edit second: Tx,
  id: Text,
  first_tap: Tap,
  second_tap: Tap,
) -> Bool fails nothing {
  require first.user_id != second.user_id and first.now <= second.now < first.now + 5s
  claim if (old db).is_valid() { result }

  log_frame(edit db, edit first, id, first_tap) catch _ { return true }
  log_frame(edit db, edit second, id, second_tap) catch _ { return true }
  false
}

fn explain(db: State, crew: Crew, log: [Entry], tap: Tap, clash: Clash) -> Text {
  claim if clash is :taken(_) and tap.number < frame_count(log) {
    result.ends_with("This tap wasn't logged, and frame {frame_count(log) + 1} is next.")
  }

  match clash {
    :taken(first) => {
      whose = if log[first].author == :member(crew.id) {
        "You've already logged frame {tap.number}."
      } else {
        got_there_first(db, crew, log[first])
      }

      if tap.number == frame_count(log) { return whose }
      "{whose} This tap wasn't logged, and frame {frame_count(log) + 1} is next."
    }
    :rewound => "Your tap wasn't logged, because the director rewound the shot. Check the number."
    :out_of_turn => "Your tap wasn't logged, because frame {tap.number} isn't the next one."
  }
}

// `first` is the frame that has just been logged. A phone that's behind is told why as well.
fn explain_too_soon(
  db: State,
  crew: Crew,
  log: [Entry],
  tap: Tap,
  clash: Clash?,
  first: Size,
) -> Text {
  claim if clash is some(:taken(at)) and at != first and tap.number < frame_count(log) {
    result.contains("This tap wasn't logged, and frame {frame_count(log) + 1} is next.")
  }

  frame = log[first]
  if clash is some(reason) and reason != :taken(first) {
    name = db.name_of(crew, frame.author)
    why = explain(db, crew, log, tap, reason)
    return "{why} Just now, {name} got there first with frame {frame.count}."
  }

  got_there_first(db, crew, frame)
}

fn got_there_first(db: State, crew: Crew, frame: Entry) -> Text {
  "{db.name_of(crew, frame.author)} got there first, so frame {frame.count} is logged once."
}

// Frames that were logged while the director was choosing are abandoned too, since they come after
// the last good one. But after another rewind, the same number may be a frame that they never saw.
export mutation rewind(edit db: State, edit tx: Tx, id: Text, last_good: Int, rewinds_seen: Int) {
  spec may_rewind = roles.is_director((old tx).role) and (old db).is_on_set(id)
  claim every saved: List<Entry> {
    if (old db).is_valid() and (old db).has_log(id, saved) {
      is_earlier = 0 <= last_good < frame_count(saved) and rewinds_seen == rewind_count(saved)
      succeeds == (may_rewind and is_earlier)
    }
  }

  claim if succeeds { db.has_added(old db, id, signed(tx, :rewind, last_good)) }

  director = as_director(tx, "rewind")
  log = log_on_set(db, director.crew, id)
  if rewinds_seen != frame_log.rewind_count(log) {
    fail calls.invalid("The shot has been rewound since you chose that frame. Check the log first.")
  }

  db.add_rewind(director, id, last_good, tx.now)
}

// A break lasts until the next frame. If two people call one, there's still just one. Only an
// older page calls this route.
export mutation call_break(edit db: State, edit tx: Tx, id: Text) {
  claim succeeds == (roles.is_crew(tx.role) and (old db).is_on_set(id))
  claim every saved: List<Entry> {
    if (old db).is_valid() and (old db).has_log(id, saved) and succeeds {
      if rolling_since(timeline.of(saved)) is none {
        identical(db, old db)
      } else {
        db.has_added(old db, id, signed(tx, :pause, frame_count(saved)))
      }
    }
  }

  crew = as_crew(tx)
  log = log_on_set(db, crew, id)
  prove every saved: List<Entry> {
    if db.is_valid() and db.has_log(id, saved) { saved == log }
  }

  if frame_log.is_rolling(timeline.of(log)) { db.add_pause(crew, id, tx.now) }
}

// Says that the wait before a frame was a break. A rewind frees numbers to be used again, so the
// frame is named by its line's position.
export mutation mark_break(edit db: State, edit tx: Tx, id: Text, position: Int) {
  run in background  // Otherwise a mark that's slow to arrive would hold up its phone's next tap.

  spec is_marked = (old db).marker_of(id, position) is not none
  claim if as_crew(old tx) returns caller and (old db).timeline(caller, id) returns log {
    is_long_wait = 0 <= position < log.size
      and (pace.micros_taken(log[..position], log[position]) else 0) >= 120_000_000
    succeeds == (is_marked or ((old db).is_on_set(id) and is_long_wait))
  }

  // Nothing else is saved, so no count or break changes, and no tap is judged differently.
  claim if succeeds and not is_marked {
    db.has_marked(old db, id, position, tx.user_id)
  } else {
    identical(db, old db)
  }

  crew = as_crew(tx)
  if db.is_marked(crew, id, position) { return }
  check_on_set(db, crew, id, "marked")

  log = db.timeline(crew, id)
  if not (0 <= position < log.size) or log[position].kind is not :frame {
    fail calls.invalid("Nothing was marked, because there's no such frame.")
  }

  number = log[position].count
  took = pace.time_taken(log, position)
    else fail calls.invalid("Nothing was marked, because frame {number} never had a time.")
  if took < shortest_markable_wait {
    fail calls.invalid("Nothing was marked, because frame {number} took less than two minutes.")
  }

  db.add_mark(crew, id, position)
}

fn log_on_set(db: State, crew: Crew, id: Str) -> List<Entry> {
  check_on_set(db, crew, id, "logged")
  db.log(crew, id)
}

// A phone may still be showing a shot that the director has moved on from.
fn check_on_set(db: State, crew: Crew, id: Str, done: Str) {
  title = db.shot(crew, id).plan.title
  if db.shot_on_set(crew) != id {
    fail calls.invalid("Nothing was {done}, because “{title}” is no longer on set.")
  }
}

// An entry in the caller's name, at the server's time.
pub spec fn signed(tx: Tx, kind: Kind, count: Size) -> Entry {
  Entry { kind, count, author: :member(tx.user_id), at: tx.now }
}
