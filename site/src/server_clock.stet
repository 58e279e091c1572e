// A phone's clock may be wrong, so it's only read through the difference from the server's.
import ../../src/presses

// This is a port so that a test can give a phone the wrong time.
pub port PhoneClock {
  now() -> Moment
}

pub data BrowserClock {}

pub BrowserClock is PhoneClock {
  fn now(self) -> Moment { Clock.now() }
}

// What to add to the phone's time. It's none until the server has been asked.
pub var offset: Duration? = none

// The server read its clock between the question and the answer. On a weak signal that's a long
// time, so an earlier offset is kept if it fits.
pub fn measure() -> Duration {
  asked = PhoneClock.now()
  time = await Server.presses.server_time()
  least = time - PhoneClock.now()
  measured = max(least, min(@offset else least, time - asked))
  @offset = measured
  measured
}
