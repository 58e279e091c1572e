// The page sends every tap and break here. A phone's signal may go, so each gets a receipt, and can
// be sent again safely. They're saved through `After`, so that the page leaves a lost reply to the
// phone's outbox, and doesn't warn of it.
import calls
import server/backend
import server/backend { After, Tx, User }
import ../share/press { Batch, Fate, KeptPress, Press }
import ./frame_log
import ./frame_log { Entry, Tap }
import ./late_entries
import ./roles
import ./shooting
import ./state { Crew, State, as_crew, as_viewer }
import ./timeline

// A first try that takes longer than this to arrive is taken as a kept press.
const longest_delay = 5s

// A press's first try. `at` is when it was pressed, which a page from an older release doesn't say.
export mutation send(_user: User, press: Press, at: Moment? = none) -> After<FirstTry, Fate> {
  After(FirstTry { press, at })
}

// Returns each press's fate. They're saved together, so nobody taps for a number that's on its way.
export mutation send_kept(_user: User, batch: Batch) -> After<Kept, List<Fate>> {
  After(Kept { batch })
}

// A phone sets its presses' times by this, since its own clock may be wrong.
export query server_time(user: User, now: backend.Now) -> Moment {
  _ = as_viewer(user)
  now
}

data FirstTry { press: Press, at: Moment? }

FirstTry is backend.Change {
  fn save(self, _user: User, edit db: State, edit tx: Tx) -> Fate {
    take_first_try(edit db, edit tx, @press, @at)
  }
}

data Kept { batch: Batch }

Kept is backend.Change {
  fn save(self, _user: User, edit db: State, edit tx: Tx) -> List<Fate> {
    take_batch(edit db, edit tx, @batch)
  }
}

// A first try is judged as prompt, unless it was held up on its way.
pub fn take_first_try(edit db: State, edit tx: Tx, press: Press, at: Moment?) -> Fate {
  claim if succeeds { db.receipt_of(tx.user_id, press.id) == result }
  claim if (old db).receipt_of((old tx).user_id, press.id) is not none { identical(db, old db) }

  // However long it took to arrive, its entry is no more than five seconds after the press, unless
  // the frame before it is later still.
  claim every saved: List<Entry> {
    if (old db).is_valid() and (old db).has_log(press.shot_id, saved) and at is some(pressed) {
      latest = max(pressed + 5s, frame_log.newest_frame_time(saved) else pressed)
      (db.entry_at(press.shot_id, saved.size)?.at else latest) <= latest
    }
  }

  // It's marked as late just when it took more than five seconds.
  claim every saved: List<Entry> {
    if (old db).is_valid()
        and (old db).has_log(press.shot_id, saved)
        and at is some(pressed)
        and db.entry_at(press.shot_id, saved.size) is some(added) {
      added.is_late == (tx.now - pressed > 5s)
    }
  }

  if at is some(pressed) and tx.now - pressed > longest_delay {
    return judge_as_kept(edit db, as_crew(tx), KeptPress { press, at: pressed }, tx.now)
  }

  judge_as_prompt(edit db, edit tx, press)
  :logged
}

// This has the server's time and the five seconds, and fails with the reason if it's refused.
fn judge_as_prompt(edit db: State, edit tx: Tx, press: Press) {
  spec earlier = (old db).receipt_of((old tx).user_id, press.id)
  claim if succeeds { db.receipt_of(tx.user_id, press.id) == :logged }
  claim if earlier is not none { identical(db, old db) }

  // A new tap is accepted only as `log_frame` accepts one, and makes its frame.
  claim if earlier is none and press.button is :frame and succeeds {
    shooting.log_frame(id: press.shot_id, tap: Tap {
      number: press.number,
      rewinds_seen: press.rewinds_seen,
    }) returned _
  }

  crew = as_crew(tx)

  // This try was held up, and the phone has kept the press and sent it again.
  if db.receipt(crew, press.id) is some(fate) {
    if fate is :logged { return }
    fail calls.invalid("That has already been turned down.")
  }

  Press { id, shot_id, button, number, rewinds_seen } = press
  match button {
    :frame => shooting.log_frame(edit db, edit tx, shot_id, Tap { number, rewinds_seen })
    :pause => shooting.call_break(edit db, edit tx, shot_id)
  }

  db.add_receipt(crew, id, :logged)
}

pub fn take_batch(edit db: State, edit tx: Tx, batch: [KeptPress]) -> List<Fate> {
  claim succeeds == roles.is_crew(tx.role)

  // Each press is answered with what its receipt says.
  claim if succeeds {
    result.size == batch.size
      and every at, kept in batch { db.receipt_of(tx.user_id, kept.press.id) == result[at] }
  }

  crew = as_crew(tx)
  var fates = List<Fate>()
  for kept in batch {
    invariant if (old db).is_valid() { db.is_valid() }

    fates.push(judge_as_kept(edit db, crew, kept, tx.now))
  }

  fates
}

// This has its own time and is matched by number alone. If it's refused, its receipt says why.
fn judge_as_kept(edit db: State, crew: Crew, kept: KeptPress, now: Moment) -> Fate {
  spec press = kept.press
  spec earlier = (old db).receipt_of(crew.id, press.id)

  // However often a press is sent, only the first does anything, and each gets the same answer.
  claim db.receipt_of(crew.id, press.id) == result
  claim if earlier is not none { identical(db, old db) }

  // One that isn't logged leaves every log alone, and a tap that is makes one frame.
  claim if result is not :logged { identical(db.with_receipts_of(old db), old db) }
  claim every saved: List<Entry> {
    if (old db).is_valid()
        and (old db).has_log(press.shot_id, saved)
        and earlier is none
        and press.button is :frame
        and result is :logged {
      made_one_frame(old db, db.with_receipts_of(old db), saved, crew.id, kept, now)
    }
  }

  if db.receipt(crew, kept.press.id) is some(fate) { return fate }
  fate = log_late(edit db, crew, kept, now)
  db.add_receipt(crew, kept.press.id, fate)
  fate
}

fn log_late(edit db: State, crew: Crew, kept: KeptPress, now: Moment) -> Fate {
  claim if (old db).timeline(crew, kept.press.shot_id) returns log {
    ruling = late_entries.rule_on(log, kept, :member(crew.id), now)
    (result is :logged)
      == ((old db).is_on_set(kept.press.shot_id) and ruling is :add(_) | :on_a_break)
  }

  claim if result is not :logged { identical(db, old db) }
  claim every saved: List<Entry> {
    if (old db).is_valid()
        and (old db).has_log(kept.press.shot_id, saved)
        and kept.press.button is :frame
        and result is :logged {
      made_one_frame(old db, db, saved, crew.id, kept, now)
    }
  }

  // Nothing is dated after its press, unless the frame before it is.
  claim every saved: List<Entry> {
    if (old db).is_valid()
        and (old db).has_log(kept.press.shot_id, saved)
        and db.entry_at(kept.press.shot_id, saved.size) is some(added) {
      added.at <= max(kept.at, frame_log.newest_frame_time(saved) else kept.at)
    }
  }

  id = kept.press.shot_id
  if not db.has_on_set(crew, id) { return :off_set }
  saved = db.log(crew, id)
  prove every other: List<Entry> {
    if db.is_valid() and db.has_log(id, other) { other == saved }
  }

  spec size = saved.size
  log = timeline.of(saved)
  match late_entries.rule_on(log, kept, :member(crew.id), now) {
    :add(at) => {
      db.add_late(crew, id, kept.press.button, at)
      prove if (old db).is_valid() { db.entry_at(id, size)?.at == at }
      :logged
    }
    :on_a_break => :logged
    :taken(first) if log[first].author == :member(crew.id) => :already_mine
    :taken(first) => :taken(db.name_of(crew, log[first].author))
    :refuse(fate) => fate
  }
}

// Whether the only change is the tap's frame, at the end of the `saved` log of the shot on set. It
// has the tap's time, except that it's never in the future, or before the frame before it.
spec fn made_one_frame(
  before: State,
  after: State,
  saved: [Entry],
  who: Str,
  kept: KeptPress,
  now: Moment,
) -> Bool {
  (id, tapped) = (kept.press.shot_id, min(kept.at, now))
  at = max(tapped, frame_log.newest_frame_time(saved) else tapped)
  count = Size.of(kept.press.number) else return false
  frame = Entry { kind: :frame, count, author: :member(who), at, is_late: true }
  before.is_on_set(id) and at <= now and after.has_added(before, id, frame)
}
