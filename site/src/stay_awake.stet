// Unlocking a phone with sandy hands for every frame would slow the whole shoot.
import browser
import storage
import tab
import widgets/toasts

live is_wanted = storage.slot("stay_awake", false)

pub view StayAwakeSwitch() {
  <label class="muted">
    <input
      type="checkbox"
      role="switch"
      checked={@is_wanted.value}
      on.change={@is_wanted.set(checked)}
    />
    "Keep this screen on"
  </label>
}

// A browser drops the lock whenever the tab is hidden, so this asks again each time that it's
// shown.
task stay_awake {
  run while tab.visible

  loop {
    await until @is_wanted.value
    lock = await request_lock() else {
      toasts.show("This browser won't keep the screen on.", kind: :warning)
      @is_wanted.set(false)
      continue
    }

    await until not @is_wanted.value
    await lock.release() catch _ {}
  }
}

// There's no such lock on plain http, and a phone that's low on battery may refuse it.
fn request_lock() -> WakeLockSentinel? {
  if not navigator.supports("wakeLock") { return none }
  await navigator.wake_lock.request() catch _ { return none }
}
