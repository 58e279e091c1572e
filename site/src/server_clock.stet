// What a phone knows of the server's time, since its own clock may be wrong. That's two things,
// because one figure can't do both jobs:
// - The likely time is for a kept press, and for the summary when there's no signal. It's the
//   phone's clock plus an offset. So it can date a press from before a reload, but it may be out
//   either way, as it is when that clock is changed.
// - The earliest time is for a first try, and for ending a frame's five seconds. It's the last time
//   that was heard, carried on by the phone's timers. So it errs on the early side, even if the
//   clock is changed while the page is in view, but it starts unknown on each page.
import tab
import ../../src/board { Board }
import ../../src/presses

// This is a port so that a test can give a phone the wrong time.
pub port PhoneClock {
  now() -> Moment
}

pub data BrowserClock {}

pub BrowserClock is PhoneClock {
  fn now(self) -> Moment { Clock.now() }
}

// ## Hearing from the server

// The server sends a new board every ten seconds, with the time rounded down.
pub const longest_silence = 15s

// The server's clock read `time` at some point while the phone's went from `asked` to `answered`.
data Answer { asked: Moment, time: Moment, answered: Moment }

// One answer corrects both times.
pub fn ask_server() {
  asked = PhoneClock.now()
  time = await Server.presses.server_time()
  answer = Answer { asked, time, answered: PhoneClock.now() }
  correct_likely(answer)
  correct_earliest(answer)
}

// `board` has just come. Its time is rough, so this asks for the exact one until it's sure of that,
// and again if the clocks have come apart, as when the phone's is changed.
pub fn hear_board(board: Board) {
  advance_earliest(time_sent(board))
  agrees = -1s <= likely_now() - board.now <= longest_silence
  if agrees and is_sure() { return }
  if not agrees and not @has_answer { @offset = board.now - PhoneClock.now() }
  await ask_server() catch _ {}  // The next board tries again.
}

// `now` may be ten seconds behind, which is too rough to end a frame's five seconds by. But a board
// that has those says when they end and how far off that was, which gives the time exactly.
fn time_sent(board: Board) -> Moment {
  board.just_logged.map(frame => frame.ends_at - frame.time_left) else board.now
}

// ## The likely time

var offset = 0s  // what to add to the phone's time
var has_answer = false

pub fn likely_now() -> Moment { likely_at(PhoneClock.now()) }

// The server's time when the phone's clock read `then`.
pub fn likely_at(then: Moment) -> Moment { then + @offset }

// On a weak signal an answer allows many offsets, so this moves no further than it has to.
fn correct_likely(answer: Answer) {
  @offset = max(answer.time - answer.answered, min(@offset, answer.time - answer.asked))
  @has_answer = true
}

// ## The earliest time

// The server's clock had reached `time` when the phone's read `phone_time`, and its timers stood at
// `ticks`. Changing a phone's clock doesn't move its timers.
data Reading { time: Moment, phone_time: Moment, ticks: MonotonicTime }

fn Reading.by_timers(self) -> Moment { @time + (Clock.monotonic() - @ticks) }

fn Reading.by_clock(self) -> Moment { @time + (PhoneClock.now() - @phone_time) }

const quick_answer = 2s

var latest: Reading? = none
var at_quick_answer: Reading? = none  // what `latest` was after the last quick answer

// A task that sleeps until some time on the server's clock should restart on this.
pub live last_heard = @latest?.time

// The server's clock has reached this time, and may be further on.
pub fn earliest_now() -> Moment? { @latest?.by_timers() }

// The server's time when the phone's clock read `then`, or up to three seconds before. This asks
// the server if it has to, and is none if the answer was too slow to tell.
pub fn earliest_at(then: Moment) -> Moment? {
  if not is_sure() { await ask_server() }
  if not is_sure() { return none }
  (try earliest_now()) - (PhoneClock.now() - then)
}

// Whether the earliest time is within three seconds. The phone's clock parts from its timers if
// it's changed, or if the phone sleeps.
fn is_sure() -> Bool {
  @at_quick_answer is some(last) and (last.by_clock() - last.by_timers()).abs() < 1s
}

fn correct_earliest(answer: Answer) {
  took = answer.answered - answer.asked
  is_set_back = earliest_now() is some(known) and known > answer.time + took
  if is_set_back { (@latest, @at_quick_answer) = (none, none) }
  advance_earliest(answer.time)
  if took <= quick_answer { @at_quick_answer = @latest }
}

// `heard` has been on the server's clock, however long ago.
fn advance_earliest(heard: Moment) {
  time = max(heard, earliest_now() else heard)
  @latest = Reading { time, phone_time: PhoneClock.now(), ticks: Clock.monotonic() }
}

// A sleeping phone's timers may stand still, so on waking this has to go by its clock.
task allow_for_sleep {
  run while tab.visible

  if @latest is some(last) { advance_earliest(last.by_clock()) }
}
