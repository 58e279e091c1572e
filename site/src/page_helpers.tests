// What the page's scenes share. src/helpers.tests sets up a crew, and calls the server for them.
import test_server { NetworkMode }
import test_tabs { BrowserTab, becomes_true, css, wait }
import /src/helpers { Beach, beach, heron }
import ./server_clock { PhoneClock }

// ## Using a screen

pub fn tap_button(tab: BrowserTab) { tab.click(css(".shutter")) }

// Taps, and returns the warning that the tap is given, if any.
pub fn warning_for_tap(tab: BrowserTab) -> Text? {
  for _ in 0..tab.count(css(".toast")) { tab.click(css(".toast:last-child button")) }
  tap_button(tab)
  Text(try tab.texts(css(".toast")).first()?.strip_suffix(" ×"))
}

pub fn button_text(tab: BrowserTab) -> Text { tab.texts(css(".shutter"))[0] }

pub fn log_texts(tab: BrowserTab) -> List<Text> { tab.texts(css(".log .what")) }

pub fn wait_for_log(tab: BrowserTab, lines: Int) {
  expect becomes_true(1s, () => log_texts(tab).size == lines)
}

pub fn verdict(tab: BrowserTab) -> List<Text> { tab.texts(css(".verdict h2, .verdict p")) }

pub fn figures(tab: BrowserTab) -> List<Text> { tab.texts(css(".summary dl > div")) }

// The toasts, and the page's own notices.
pub fn told(tab: BrowserTab) -> List<Text> {
  tab.texts(css(".toast, [role=alert], [role=status]"))
    .map(text => Text(text.strip_suffix(" OK") else text.replace(" ×", "")))
    .filter(text => not text.is_empty())
}

// ## A day that's told by the clock

// A shoot that began at 9:00, and Ann's screen. Its methods take each time as how long after 9:00.
pub data Day { shoot: Beach, ann: BrowserTab, nine: Moment }

// Ann opens her screen.
pub fn Day.new(shoot: Beach, nine: Moment) -> Day {
  Day { ann: shoot.ann.open_tab("/"), shoot, nine }
}

pub fn Day.at(self, time: Duration) {
  due = @nine + time

  // A wait of over ten minutes goes in jumps, and may end a few seconds late.
  if due - Clock.now() > 10m { wait(due - 1m - Clock.now()) }
  wait(max(due - Clock.now(), 0s))
}

pub fn Day.tap_at(self, time: Duration) {
  @at(time)
  tap_button(@ann)
}

pub fn Day.signal_returns(self, time: Duration) {
  @at(time)
  @ann.set_network(:ok)
  wait(3s)
}

// The log after frame 5, with each time to the nearest second.
pub fn Day.news(self) -> List<Text> {
  lines = @shoot.lines()
  lines[5..].map(line => {
    seconds = (line.at - @nine + 500ms) / 1s
    time = "9:{(seconds / 60).zero_pad(2)}:{(seconds % 60).zero_pad(2)}"
    took = line.took.map(it => Text(" {(it + 500ms) / 1s}s")) else ""
    "{line.status.name} {line.number} {line.author} {time}{took}{if line.is_late { " late" } else { "" }}"
  })
}

// Ann has logged frames 1 to 5 a minute apart, and it's 9:04.
pub fn five_frames(target: Int = 24, light: Duration = 30m) -> Day {
  shoot = beach(heron(target, light))
  nine = Clock.now()
  shoot.take_frames(5)
  Day(shoot, nine)
}

// Her signal then goes, at 9:04:10.
pub fn signal_lost() -> Day {
  day = five_frames()
  day.at(4m + 10s)
  day.ann.set_network(:offline)
  day
}

// She carries on without it, and taps at 9:05, 9:06 and 9:07.
pub fn ann_keeps_three() -> Day {
  day = signal_lost()
  for time in [5m, 6m, 7m] { day.tap_at(time) }
  day
}

// How the log has those, once they've arrived.
pub const anns_three: List<Text> = [
  "kept 6 Ann 9:05:00 60s late",
  "kept 7 Ann 9:06:00 60s late",
  "kept 8 Ann 9:07:00 60s late",
]

// Ann logs frames 6, 7 and 8, a minute apart, while Bo's phone is in his pocket.
pub fn pocketed_phone(shoot: Beach) -> BrowserTab {
  bo = shoot.bo.open_tab("/")
  bo.hide()
  for number in 6..=8 {
    wait(1m)
    shoot.tap(:ann, number)
  }

  bo
}

// ## What can be wrong with a phone

pub data WrongClock { by: Duration }

pub WrongClock is PhoneClock {
  fn now(self) -> Moment { Clock.now() + @by }
}

// A generated test that wants only some of these narrows the type with `where`.
pub type Trouble =
  | nothing
  | offline
  | lost_requests
  | lost_replies
  | late_request
  | late_reply
  | repeated_request
  | crash  // The network is fine, and it's for the test to kill the server.

pub fn Trouble.network(self, delay: Duration = 6s) -> NetworkMode {
  match self {
    :nothing | :crash => :ok
    :offline => :offline
    :lost_requests => :lost_request(test_server.every_time)
    :lost_replies => :lost_reply(test_server.every_time)
    :late_request => :late_request(delay)
    :late_reply => :late_reply(delay)
    :repeated_request => :repeat(delay)
  }
}
