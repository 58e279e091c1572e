// A press of the big button or of "Call a break", until it's been answered or kept.
import page
import tab
import widgets/toasts
import ../../share/press { Button, Press, PressId }
import ../../src/frame_log { Tap }
import ../../src/presses
import ./connection { call_within }
import ./outbox
import ./server_clock { PhoneClock }

// A press that has no answer by then is kept.
const patience = 2s

pub const double_press_time = 500ms

var last_counted = Map<Button, MonotonicTime>()

// Returns once the press has been answered or kept. Its button takes no other until then.
pub fn press(button: Button, shot_id: Str, tap: Tap) {
  began = Clock.monotonic()
  if @last_counted.get(button) is some(last) and began - last < double_press_time { return }
  @last_counted[button] = began

  id = PressId.of(page.uuid()) else panic("a UUID has 36 characters")
  pressed = Press { id, shot_id, button, number: tap.number, rewinds_seen: tap.rewinds_seen }
  pressed_at = PhoneClock.now()

  outbox.refresh()
  if outbox.waiting.is_empty() and not has_no_signal() {
    outbox.add(pressed, pressed_at, :trying)
    try_now(pressed, pressed_at)
  } else {
    outbox.add(pressed, pressed_at, :waiting)
  }

  await until not is_trying(id)
}

// A browser may call itself offline though it can reach the server, so that isn't enough.
fn has_no_signal() -> Bool { not tab.online and connection.is_cut_off }

fn is_trying(id: PressId) -> Bool { outbox.trying.has(id) }

// The try says when it was pressed, so that the server can tell if it was held up. Only a sure time
// will do, or a prompt one could pass for that.
action try_now(pressed: Press, pressed_at: Moment) {
  queue if running

  at = await race(
    () => await server_clock.earliest_at(pressed_at) catch _ { none },
    () => {
      await until not is_trying(pressed.id)
      none
    },
  )

  if not is_trying(pressed.id) { return }
  if at is none { return outbox.keep_all() }
  fate = await call_within(patience, () => await Server.presses.send(pressed, at)) catch error {
    // Once a press has been kept, it's what becomes of it as a kept one that counts.
    if not is_trying(pressed.id) { return }
    if error.kind is not :invalid | :forbidden | :not_found { return outbox.keep_all() }
    outbox.forget([pressed.id])
    if error.kind is not :invalid { fail error }
    return toasts.show(error.message, kind: :warning, duration: 8s)
  }

  // One that was turned down as a kept press is reported as one.
  if fate is :logged { outbox.forget([pressed.id]) } else { outbox.keep_all() }
}

live first_trying = outbox.trying.first()

// A try may be stuck behind another call, or its tab may have been closed.
task run_out_of_patience {
  restart on @first_trying

  if @first_trying is none { return }
  await sleep(patience)
  outbox.keep_all()
}
