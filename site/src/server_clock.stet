// A phone's clock may be wrong, so it's only read through the difference from the server's.
import ../../src/presses

// This is a port so that a test can give a phone the wrong time.
pub port PhoneClock {
  now() -> Moment
}

pub data BrowserClock {}

pub BrowserClock is PhoneClock {
  fn now(self) -> Moment { Clock.now() }
}

// The server sends a new board every ten seconds, with the time rounded down.
pub const longest_silence = 15s

pub var offset = 0s  // what to add to the phone's time
var is_measured = false

pub fn now() -> Moment { PhoneClock.now() + @offset }

// The server read its clock between the question and the answer. On a weak signal that's a long
// time, so the offset moves no further than it has to.
pub fn measure() {
  asked = PhoneClock.now()
  time = await Server.presses.server_time()
  @offset = max(time - PhoneClock.now(), min(@offset, time - asked))
  @is_measured = true
}

// `time` is on a board that has just come. This asks for the exact time at first, and again if the
// clocks have come apart, as when the phone's is changed.
pub fn check_against(time: Moment) {
  agrees = -1s <= now() - time <= longest_silence
  if agrees and @is_measured { return }
  if not agrees and not @is_measured { @offset = time - PhoneClock.now() }
  await measure() catch _ {}  // The next board tries again.
}
