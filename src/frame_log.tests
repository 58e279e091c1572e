pub const dawn = Moment.epoch() + 6h

// Each step says how many seconds it comes after the one before.
pub type Step = frame(seconds: u16) | rewind(seconds: u16, to: u8) | pause(seconds: u16)

// Leaves out any rewind that doesn't go back.
pub fn log_of(steps: [Step]) -> List<Entry> {
  var log = List<Entry>(), at = dawn
  for step in steps {
    before = frame_count(log)
    (kind, count, wait) = match step {
      :frame(seconds) => (Kind.frame, before + 1, seconds)
      :rewind(seconds, to) => (Kind.rewind, Int(to), seconds)
      :pause(seconds) => (Kind.pause, before, seconds)
    }

    at += 1s * Int(wait)
    entry = Entry { kind, count, author: :member("ann"), at }
    if entry.follows(before) { log.push(entry) }
  }

  log
}

// Frames 1, 2 and 3, a rewind to 1, a break, and frame 2 again.
fn kicked() -> List<Entry> {
  log_of([:frame(0), :frame(9), :frame(9), :rewind(9, 1), :pause(9), :frame(9)])
}

test "the film has the frames that no rewind abandoned" {
  expect film([]).is_empty()
  expect film(kicked()) == [0, 5]
}

test "a second rewind can abandon frames that the first one kept" {
  expect film(log_of([:frame(0), :frame(9), :rewind(9, 1), :rewind(9, 0), :frame(9)])) == [4]
}

test "a tap is for the next frame, or else says why not" {
  expect clash(kicked(), Tap { number: 3, rewinds_seen: 1 }) is none
  expect clash(kicked(), Tap { number: 2, rewinds_seen: 1 }) == :taken(5)
  expect clash(kicked(), Tap { number: 3, rewinds_seen: 0 }) == :rewound
  expect clash(kicked(), Tap { number: each(-1, 0, 4), rewinds_seen: 1 }) == :out_of_turn
}

test "a phone that's up to date can always log the next frame" (steps: List<Step>) {
  log = log_of(steps)
  expect clash(log, next_tap(log)) is none
}
