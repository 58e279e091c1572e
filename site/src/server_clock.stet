// A phone's clock may be wrong, so it's only read through the difference from the server's.
import tab
import ../../src/presses

// This is a port so that a test can give a phone the wrong time.
pub port PhoneClock {
  now() -> Moment
}

pub data BrowserClock {}

pub BrowserClock is PhoneClock {
  fn now(self) -> Moment { Clock.now() }
}

// The server sends a new board every ten seconds, with the time rounded down.
pub const longest_silence = 15s

pub var offset = 0s  // what to add to the phone's time
var is_measured = false

pub fn now() -> Moment { PhoneClock.now() + @offset }

// The server read its clock between the question and the answer. On a weak signal that's a long
// time, so the offset moves no further than it has to.
pub fn measure() {
  asked = PhoneClock.now()
  time = await Server.presses.server_time()
  answered = PhoneClock.now()
  @offset = max(time - answered, min(@offset, time - asked))
  @is_measured = true

  is_set_back = earliest() is some(known) and known > time + (answered - asked)
  if is_set_back { (@reached, @checked) = (none, none) }
  hear(time)
  if answered - asked <= quick_answer { @checked = @reached }
}

// `time` is on a board that has just come. This asks for the exact time until it's sure of it, and
// again if the clocks have come apart, as when the phone's is changed.
pub fn check_against(time: Moment) {
  agrees = -1s <= now() - time <= longest_silence
  if agrees and is_sure() { return }
  if not agrees and not @is_measured { @offset = time - PhoneClock.now() }
  await measure() catch _ {}  // The next board tries again.
}

// ## The earliest that it can be

// The server's clock had reached `time` when the phone's read `phone_time`, and its timers stood at
// `ticks`. Changing a phone's clock doesn't move its timers.
data Reading { time: Moment, phone_time: Moment, ticks: MonotonicTime }

fn Reading.by_timers(self) -> Moment { @time + (Clock.monotonic() - @ticks) }

fn Reading.by_clock(self) -> Moment { @time + (PhoneClock.now() - @phone_time) }

const quick_answer = 2s

var reached: Reading? = none
var checked: Reading? = none  // from when the server last gave the time quickly
pub live last_heard = @reached?.time

// The server's clock has reached this time, and may be further on.
pub fn earliest() -> Moment? { @reached?.by_timers() }

// `time` has been on the server's clock, however long ago.
pub fn hear(time: Moment) {
  latest = max(time, earliest() else time)
  @reached = Reading { time: latest, phone_time: PhoneClock.now(), ticks: Clock.monotonic() }
}

// A sleeping phone's timers may stand still.
task allow_for_sleep {
  run while tab.visible

  if @reached is some(last) { hear(last.by_clock()) }
}

// Whether `earliest` is within three seconds. The phone's clock parts from its timers if it's
// changed, or if the phone sleeps.
fn is_sure() -> Bool {
  @checked is some(last) and (last.by_clock() - last.by_timers()).abs() < 1s
}

// The server's time when the phone's clock read `then`, or up to three seconds before. This asks
// the server if it has to, and is none if the answer was too slow to tell.
pub fn earliest_at(then: Moment) -> Moment? {
  if not is_sure() { await measure() }
  if not is_sure() { return none }
  (try earliest()) - (PhoneClock.now() - then)
}
