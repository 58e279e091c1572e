// Taps and breaks stay on the phone from the moment that they're pressed until they've been
// answered. Every tab sends them, which is safe, since the server keeps a receipt for each.
import json { Json }
import page
import storage
import tab
import widgets/toasts
import ../../share/press { Batch, Button, Fate, KeptPress, Press, PressId, batch_size }
import ../../src/frame_log { Tap }
import ../../src/presses
import ./connection { call_within }
import ./report
import ./report { Outcome }
import ./server_clock
import ./server_clock { PhoneClock }

// A press that has no answer by then is kept.
const patience = 2s

pub const double_press_time = 500ms

// A press is `trying` while it may still go through as an ordinary one. It's `reported` while
// it's in the notice that has to be dismissed.
pub type Stage = trying | waiting | answered(Fate) | reported(Fate)

// `pressed_at` is by the phone's clock. That may be changed, so it doesn't decide the order.
pub data Stored { press: Press, order: u32, pressed_at: Moment, stage: Stage }

pub Stage is Json
pub Stored is Json { is_saved = true }

pub fn Stored.as_kept(self) -> KeptPress {
  KeptPress { press: @press, at: server_clock.likely_at(@pressed_at) }
}

// ## Storage

// Each press has its own key, so two tabs can't overwrite each other's. The area `:unsent` is the
// account's own, and outlasts a sign-out.
const prefix = "press/"

var unstored = Map<Text, Stored>()  // those that the browser had no room for
var all: List<Stored> = read_storage()
live other_tabs = storage.watch(prefix, on.outside_change: read_again())

// A press stays here until this tab's own call is answered, since that brings its board up to date.
// If another tab's answer were enough, the button could go back to a number that's been logged.
pub var waiting = @all.filter(item => item.stage is :waiting)
pub live is_unstored = @waiting.any(item => @unstored.has(item.press.id))

fn read_storage() -> List<Stored> {
  Storage.keys(:unsent)
    .filter(key => key.starts_with(prefix))
    .filter_map(key => json.try_decode<Stored>(try Storage.get(:unsent, key)))
    .sorted_by(item => item.order)
}

fn read_again() {
  stored = read_storage().filter(item => not @unstored.has(item.press.id))
  @all = (stored + @unstored.values()).sorted_by(item => item.order)
  known = Set.of(@waiting.map(item => copy item.press.id))
  @waiting.append(@all.filter(item => item.stage is :waiting and not known.has(item.press.id)))
}

fn store(item: Stored) {
  if Storage.set(:unsent, "{prefix}{item.press.id}", json.encode(item)) {
    _ = @unstored.swap_remove(item.press.id)
  } else {
    @unstored[item.press.id] = item
  }
}

fn forget(ids: [PressId]) {
  for id in ids {
    _ = Storage.set(:unsent, "{prefix}{id}", none)
    _ = @unstored.swap_remove(id)
  }

  read_again()
}

// A tab that was frozen hasn't heard of the others' changes.
task read_on_waking {
  run while tab.visible

  read_again()
}

// ## Pressing

var last_counted = Map<Button, MonotonicTime>()

// Returns once the press has been answered or kept. Its button takes no other until then.
pub fn press(button: Button, shot_id: Str, tap: Tap) {
  began = Clock.monotonic()
  if @last_counted.get(button) is some(last) and began - last < double_press_time { return }
  @last_counted[button] = began

  read_again()
  id = PressId.of(page.uuid()) else panic("a UUID has 36 characters")
  pressed = Press { id, shot_id, button, number: tap.number, rewinds_seen: tap.rewinds_seen }

  // A browser may call itself offline though it can reach the server, so that isn't enough.
  is_kept = not @waiting.is_empty() or (not tab.online and connection.is_cut_off)
  last_order = max(@all.last()?.order else 0, @waiting.last()?.order else 0)
  pressed_at = PhoneClock.now()
  store(Stored {
    press: pressed,
    order: u32.of(Int(last_order) + 1) else panic("nobody presses that often"),
    pressed_at,
    stage: if is_kept { :waiting } else { :trying },
  })

  read_again()
  if not is_kept { try_now(pressed, pressed_at) }
  await until not is_trying(id)
}

fn is_trying(id: PressId) -> Bool {
  @all.any(item => item.press.id == id and item.stage is :trying)
}

// The try says when it was pressed, so that the server can tell if it was held up. Only a sure time
// will do, or a prompt one could pass for that.
action try_now(pressed: Press, pressed_at: Moment) {
  queue if running

  at = await race(
    () => await server_clock.earliest_at(pressed_at) catch _ { none },
    () => {
      await until not is_trying(pressed.id)
      none
    },
  )

  if not is_trying(pressed.id) { return }
  if at is none { return keep() }
  fate = await call_within(patience, () => await Server.presses.send(pressed, at)) catch error {
    // Once a press has been kept, it's what becomes of it as a kept one that counts.
    if not is_trying(pressed.id) { return }
    if error.kind is not :invalid | :forbidden | :not_found { return keep() }
    forget([pressed.id])
    if error.kind is not :invalid { fail error }
    return toasts.show(error.message, kind: :warning, duration: 8s)
  }

  // One that was turned down as a kept press is reported as one.
  if fate is :logged { forget([pressed.id]) } else { keep() }
}

// Any press behind one that's kept is kept too, so that they stay in order.
fn keep() {
  read_again()
  for item in @all {
    if item.stage is :trying { store(Stored { ..item, stage: :waiting }) }
  }

  read_again()
}

live first_trying = @all.first_where(item => item.stage is :trying)?.press.id

// A try may be stuck behind another call, or its tab may have been closed.
task run_out_of_patience {
  restart on @first_trying

  if @first_trying is none { return }
  await sleep(patience)
  keep()
}

// ## Sending what was kept

// This is a view so that it starts once the first screen is drawn, which a call would hold up.
pub view Sender() {
  task send_waiting {
    loop {
      await until not @waiting.is_empty() and not Server.session_ended
      await send_batch() catch _ { await sleep(1s) }
    }
  }
}

fn send_batch() {
  await server_clock.ask_server()
  queue = @waiting
  batch = Batch.of(queue[..min(queue.size, batch_size)].map(item => item.as_kept()))
    else panic("that's no more than a batch")
  if batch.is_empty() { return }
  fates = await call_within(30s, () => await Server.presses.send_kept(batch))
  read_again()
  for at, kept in batch {
    fate = fates.get(at) else panic("each press has a fate")
    @waiting.retain(item => item.press != kept.press)
    item = @all.first_where(it => it.press == kept.press and it.stage is :waiting) else continue
    store(Stored { ..item, stage: :answered(fate) })
  }

  read_again()
}

// ## Going after them

live is_all_answered = @waiting.is_empty() and @first_trying is none

// Whether a call that's made now could overtake one of this phone's presses, from any tab.
pub fn has_unanswered() -> Bool {
  read_again()
  not @is_all_answered
}

// Returns whether they were all answered within `limit`.
pub fn wait_for_answers(limit: Duration) -> Bool {
  began = PhoneClock.now()
  _ = await race(() => { await until @is_all_answered }, () => await sleep(limit))

  // A sleeping phone's timers may stand still.
  @is_all_answered and PhoneClock.now() - began <= limit
}

// ## Telling whoever pressed

// Draw this beside the toasts.
pub view Reports() {
  live answered = @all.filter_map(item => if item.stage is :answered(fate) {
    Outcome { press: item.press, fate }
  } else {
    none
  })

  live reported = @all.filter_map(item => if item.stage is :reported(fate) {
    Outcome { press: item.press, fate }
  } else {
    none
  })

  // There's one notice for all that was waiting, however many calls it took.
  task report_answers {
    run while tab.visible and @waiting.is_empty() and not @answered.is_empty()

    if @answered.all(it => it.fate is :logged) {
      toasts.show(report.of(@answered), kind: :success)
      return forget(@answered.map(it => it.press.id))
    }

    for item in @all {
      if item.stage is :answered(fate) { store(Stored { ..item, stage: :reported(fate) }) }
    }

    read_again()
  }

  task show_until_dismissed {
    restart on @reported

    shown = @reported
    if shown.is_empty() { return }
    _ = await toasts.show_with_button(report.of(shown), "OK", kind: :warning, duration: 0s)
    forget(shown.map(it => it.press.id))
  }
}
