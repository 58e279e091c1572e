import ./frame_log { Kind, dawn, is_rolling, log_of }
import ./pace

fn late(kind: Kind, count: Size, seconds: Int) -> Entry {
  Entry { kind, count, author: :member("bo"), at: dawn + 1s * seconds, is_late: true }
}

fn told(log: [Entry]) -> List<Text> { log.map(entry => "{entry.kind.name} {entry.count}") }

// Frame 1, and a break 150 seconds later.
fn on_a_break() -> List<Entry> { log_of([:frame(0), :pause(150)]) }

test "late frames from before a break have their times, and don't end it" {
  timeline = of(on_a_break() + [late(:frame, 2, 60), late(:frame, 3, 120)])
  expect told(timeline) == ["frame 1", "frame 2", "frame 3", "pause 3"]
  expect pace.recent(timeline) == 60s and not is_rolling(timeline)
}

test "the first late frame from after a break ends it, and has no time" {
  after = each(150, 600)
  timeline =
    of(on_a_break() + [late(:frame, 2, 60), late(:frame, 3, after), late(:frame, 4, after + 30)])
  expect told(timeline) == ["frame 1", "frame 2", "pause 2", "frame 3", "frame 4"]
  expect pace.recent(timeline) == 45s and is_rolling(timeline)
}

test "a late break, and the frame that ends it, can both come before another break" {
  timeline = of(on_a_break() + [late(:pause, 1, 10), late(:frame, 2, 100)])
  expect told(timeline) == ["frame 1", "pause 1", "frame 2", "pause 2"]
  expect pace.recent(timeline) is none and not is_rolling(timeline)
}

test "a frame that isn't late ends a break, even if the server's clock was set back" {
  log = on_a_break() + [Entry { ..late(:frame, 2, 60), is_late: false }, late(:frame, 3, 70)]
  expect of(log) == log
}
