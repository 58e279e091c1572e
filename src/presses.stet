// Presses from a phone whose signal may go. Each gets a receipt, so it can be sent again safely.
// They're saved through `After`, so that the page leaves a lost reply to the phone's outbox, and
// doesn't warn of it.
import calls
import server/backend
import server/backend { After, Tx, User }
import ../share/press { Batch, Fate, KeptPress, Press }
import ./frame_log { Tap }
import ./late_entries
import ./shooting
import ./state { Crew, State, as_crew, as_viewer }

// A press's first try, which is judged like any other tap or break.
export mutation send(_user: User, press: Press) -> After<Fresh, ()> { After(Fresh { press }) }

// Returns each press's fate. They're saved together, so nobody taps for a number that's on its way.
export mutation send_kept(_user: User, batch: Batch) -> After<Kept, List<Fate>> {
  After(Kept { batch })
}

// A phone sets its presses' times by this, since its own clock may be wrong.
export query server_time(user: User, now: backend.Now) -> Moment {
  _ = as_viewer(user)
  now
}

data Fresh { press: Press }

Fresh is backend.Change {
  fn save(self, _user: User, edit db: State, edit tx: Tx) { take_fresh(edit db, edit tx, @press) }
}

data Kept { batch: Batch }

Kept is backend.Change {
  fn save(self, _user: User, edit db: State, edit tx: Tx) -> List<Fate> {
    take_batch(edit db, edit tx, @batch)
  }
}

pub fn take_fresh(edit db: State, edit tx: Tx, press: Press) {
  crew = as_crew(tx)

  // This try was held up, and the phone has kept the press and sent it again.
  if db.receipt(crew, press.id) is some(fate) {
    if fate is :logged { return }
    fail calls.invalid("That has already been turned down.")
  }

  Press { id, shot_id, button, number, rewinds_seen } = press
  match button {
    :frame => shooting.log_frame(edit db, edit tx, shot_id, Tap { number, rewinds_seen })
    :pause => shooting.call_break(edit db, edit tx, shot_id)
  }

  db.add_receipt(crew, id, :logged)
}

pub fn take_batch(edit db: State, edit tx: Tx, batch: [KeptPress]) -> List<Fate> {
  crew = as_crew(tx)
  var fates = List<Fate>()
  for kept in batch { fates.push(take_kept(edit db, crew, kept, tx.now)) }
  fates
}

fn take_kept(edit db: State, crew: Crew, kept: KeptPress, now: Moment) -> Fate {
  if db.receipt(crew, kept.press.id) is some(fate) { return fate }
  fate = log_late(edit db, crew, kept, now)
  db.add_receipt(crew, kept.press.id, fate)
  fate
}

fn log_late(edit db: State, crew: Crew, kept: KeptPress, now: Moment) -> Fate {
  id = kept.press.shot_id
  if not db.has_on_set(crew, id) { return :off_set }
  log = db.timeline(crew, id)
  match late_entries.rule_on(log, kept, :member(crew.id), now) {
    :add(entry) => {
      db.add_late(crew, id, entry)
      :logged
    }
    :on_a_break => :logged
    :taken(first) if log[first].author == :member(crew.id) => :already_mine
    :taken(first) => :taken(db.name_of(crew, log[first].author))
    :refuse(fate) => fate
  }
}
