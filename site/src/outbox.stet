// Taps and breaks stay on the phone from the moment that they're pressed until whoever pressed
// knows what became of them. This file only stores them. pressing.stet adds each and gives it a
// first try, sending.stet sends those that are kept, and telling.stet says what became of those.
import json { Json }
import storage
import tab
import ../../share/press { Fate, KeptPress, Press, PressId }
import ./report { Outcome }
import ./server_clock

// A press is `trying` while it may still go through as an ordinary one, and `waiting` once it's
// been kept. It's `reported` while it's in the notice that has to be dismissed.
pub type Stage = trying | waiting | answered(Fate) | reported(Fate)

// `pressed_at` is by the phone's clock. That may be changed, so it doesn't decide the order.
pub data Stored { press: Press, order: u32, pressed_at: Moment, stage: Stage }

pub Stage is Json
pub Stored is Json { is_saved = true }

pub fn Stored.as_kept(self) -> KeptPress {
  KeptPress { press: @press, at: server_clock.likely_at(@pressed_at) }
}

// ## Storage

// Each press has its own key, so two tabs can't overwrite each other's. The area `:unsent` is the
// account's own, and outlasts a sign-out.
const prefix = "press/"

var unstored = Map<Text, Stored>()  // those that the browser had no room for

fn read_all() -> List<Stored> {
  stored = Storage.keys(:unsent)
    .filter(key => key.starts_with(prefix))
    .filter_map(key => json.try_decode<Stored>(try Storage.get(:unsent, key)))
    .filter(item => not @unstored.has(item.press.id))
  (stored + @unstored.values()).sorted_by(item => item.order)
}

// This is the only code that writes, so the lists below are never behind this tab's own changes.
fn write(put: [Stored] = [], remove: [PressId] = []) {
  for item in put {
    if Storage.set(:unsent, "{prefix}{item.press.id}", json.encode(item)) {
      _ = @unstored.swap_remove(item.press.id)
    } else {
      @unstored[item.press.id] = item
    }
  }

  for id in remove {
    _ = Storage.set(:unsent, "{prefix}{id}", none)
    _ = @unstored.swap_remove(id)
  }

  refresh()
}

// ## The presses at each stage

data Lists {
  trying: List<PressId> = [],
  waiting: List<Stored> = [],
  answered: List<Outcome> = [],
  reported: List<Outcome> = [],
  last_order: u32 = 0,
}

// A press that was waiting stays so until this tab's own call is answered, since that brings its
// board up to date. If another tab's answer were enough, the button could go back to a number
// that's been logged.
fn by_stage(stored: [Stored], was_waiting: [Stored]) -> Lists {
  known = Set.of(was_waiting.map(item => copy item.press.id))
  var sorted = Lists { waiting: was_waiting }
  for item in stored {
    match item.stage {
      :trying => sorted.trying.push(item.press.id)
      :waiting => if not known.has(item.press.id) { sorted.waiting.push(item) }
      :answered(fate) => sorted.answered.push(Outcome { press: item.press, fate })
      :reported(fate) => sorted.reported.push(Outcome { press: item.press, fate })
    }
  }

  sorted.last_order = max(stored.last()?.order else 0, sorted.waiting.last()?.order else 0)
  sorted
}

var lists = by_stage(read_all(), was_waiting: [])

pub live trying = @lists.trying
pub live waiting = @lists.waiting
pub live answered = @lists.answered
pub live reported = @lists.reported
pub live is_all_answered = @trying.is_empty() and @waiting.is_empty()
pub live is_unstored = @waiting.any(item => @unstored.has(item.press.id))

// The lists follow other tabs' changes too, but a moment later. So call this before anything that
// mustn't overtake another tab's press.
pub fn refresh() { @lists = by_stage(read_all(), @waiting) }

live other_tabs = storage.watch(prefix, on.outside_change: refresh())

// A tab that was frozen hasn't heard of the others' changes.
task refresh_on_waking {
  run while tab.visible

  refresh()
}

// ## From one stage to the next

pub fn add(press: Press, pressed_at: Moment, stage: Stage) {
  order = u32.of(Int(@lists.last_order) + 1) else panic("nobody presses that often")
  write(put: [Stored { press, order, pressed_at, stage }])
}

// Any press behind one that's kept is kept too, so that they stay in order.
pub fn keep_all() {
  move_on(item => if item.stage is :trying { :waiting } else { none })
}

// These are the answers to this tab's own call. Another tab may have stored them already.
pub fn record(outcomes: [Outcome]) {
  @lists.waiting.retain(item => not outcomes.any(it => it.press == item.press))
  move_on(item => {
    if item.stage is not :waiting { return none }
    :answered(try outcomes.first_where(it => it.press == item.press)?.fate)
  })
}

pub fn mark_reported() {
  move_on(item => if item.stage is :answered(fate) { :reported(fate) } else { none })
}

pub fn forget(ids: [PressId]) { write(remove: ids) }

// Gives each press its next stage, if it has one. This goes by what's stored and not by the lists,
// so that it can't undo what another tab has just done.
fn move_on(next_stage: fn(Stored) -> Stage?) {
  write(put: read_all().filter_map(item => Stored { ..item, stage: try next_stage(item) }))
}
