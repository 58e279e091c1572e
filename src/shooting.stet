// What the crew do on set.
import calls
import server/backend { Tx }
import ./frame_log
import ./frame_log { Clash, Entry, Tap }
import ./state { Crew, State, as_crew, as_director }

// A tap names its frame, so that two people who log the same one can't make two.
export mutation log_frame(edit db: State, edit tx: Tx, id: Text, tap: Tap) {
  crew = as_crew(tx)
  log = log_on_set(db, crew, id)
  if frame_log.clash(log, tap) is some(clash) {
    fail calls.invalid(explain(db, crew, log, tap, clash))
  }

  db.add_frame(crew, id, tx.now)
}

fn explain(db: State, crew: Crew, log: [Entry], tap: Tap, clash: Clash) -> Text {
  match clash {
    :taken(first) if log[first].author == :member(crew.id) =>
      "You've already logged frame {tap.number}."
    :taken(first) =>
      "{db.name_of(crew, log[first].author)} got there first, so frame {tap.number} is logged once."
    :rewound => "Your tap wasn't logged, because the director rewound the shot. Check the number."
    :out_of_turn => "Your tap wasn't logged, because frame {tap.number} isn't the next one."
  }
}

// Frames that were logged while the director was choosing are abandoned too, since they come after
// the last good one. But after another rewind, the same number may be a frame that they never saw.
export mutation rewind(edit db: State, edit tx: Tx, id: Text, last_good: Int, rewinds_seen: Int) {
  director = as_director(tx, "rewind")
  log = log_on_set(db, director.crew, id)
  if rewinds_seen != frame_log.rewind_count(log) {
    fail calls.invalid("The shot has been rewound since you chose that frame. Check the log first.")
  }

  db.add_rewind(director, id, last_good, tx.now)
}

// A break lasts until the next frame. If two people call one, there's still just one.
export mutation call_break(edit db: State, edit tx: Tx, id: Text) {
  crew = as_crew(tx)
  if frame_log.is_rolling(log_on_set(db, crew, id)) { db.add_pause(crew, id, tx.now) }
}

// A phone may still be showing a shot that the director has moved on from.
fn log_on_set(db: State, crew: Crew, id: Str) -> List<Entry> {
  title = db.shot(crew, id).plan.title
  if db.shot_on_set(crew) != id {
    fail calls.invalid("Nothing was logged, because “{title}” is no longer on set.")
  }

  db.log(crew, id)
}
