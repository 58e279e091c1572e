import ../share/press { Button, Press }
import ./frame_log { Kind, Step, dawn, log_of }

// Ann logs frames 1 and 2, at 0 and 60 seconds.
const two_frames: List<Step> = [:frame(0), :frame(60)]

fn kept(button: Button, number: Int, seconds: Int, rewinds_seen: Int = 0) -> KeptPress {
  press = Press { id: "a", shot_id: "heron", button, number, rewinds_seen }
  KeptPress { press, at: dawn + 1s * seconds }
}

// The press arrives ten minutes after the first frame.
fn ruling(steps: [Step], press: KeptPress, who: Str = "bo") -> Ruling {
  rule_on(log_of(steps), press, :member(who), dawn + 10m)
}

fn seconds_in(added: Ruling) -> Int? {
  :add(at) = added else return none
  (at - dawn) / 1s
}

test "a kept tap is dated when it was tapped, between the frame before it and its arrival" {
  expect seconds_in(ruling(two_frames, kept(:frame, 3, 61))) == 61
  expect seconds_in(ruling(two_frames, kept(:frame, 3, 59))) == 60
  expect seconds_in(ruling(two_frames, kept(:frame, 3, 601))) == 600
  expect seconds_in(ruling([], kept(:frame, 1, -5))) == -5
}

test "a kept tap is matched by its number alone" {
  expect seconds_in(ruling([:frame(599)], kept(:frame, 2, 600))) == 600
  expect ruling(two_frames, kept(:frame, 2, 300)) == :taken(1)
  number = each(Int.min_value(), 0, 4, Int.max_value())
  expect ruling(two_frames, kept(:frame, number, 300)) == :refuse(:out_of_turn)
}

test "nothing is logged that missed a rewind, even if its number is next or is in the film" {
  steps = two_frames + [Step.rewind(9, 1)]
  (button, number) = (each(Button.frame, Button.pause), each(1, 2, 3))
  expect ruling(steps, kept(button, number, 300)) == :refuse(:rewound)
  expect seconds_in(ruling(steps, kept(button, 2, 300, rewinds_seen: 1))) == 300
}

test "nothing is logged that's over 24 hours old" {
  press = kept(each(Button.frame, Button.pause), 3, 90)
  expect rule_on(log_of(two_frames), press, :member("bo"), press.at + 24h) is :add(_)
  expect rule_on(log_of(two_frames), press, :member("bo"), press.at + 24h + 1ms)
    == :refuse(:too_old)
}

test "nothing is logged while the server's clock is earlier than the newest frame" {
  press = kept(each(Button.frame, Button.pause), 2, 30)
  expect ruling([:frame(601)], press, who: "ann") == :refuse(:clock_set_back)
}

test "a kept break starts when it was called, unless the log has a later frame" {
  expect seconds_in(ruling(two_frames, kept(:pause, 3, 70))) == 70
  expect seconds_in(ruling(two_frames, kept(:pause, 2, 60))) == 60
  expect ruling(two_frames, kept(:pause, each(2, 3), 59)) == :refuse(:overtaken)
  expect ruling([], kept(:pause, 2, 59)) == :refuse(:out_of_turn)
}

test "a kept break isn't dropped for a frame that its caller had already tapped" {
  expect seconds_in(ruling(two_frames, kept(:pause, 3, 59), who: "ann")) == 60
  expect ruling(two_frames, kept(:pause, 2, 59), who: "ann") == :refuse(:overtaken)
}

test "a kept break adds nothing during another, but does start before a later one" {
  steps = two_frames + [Step.pause(40)]
  expect ruling(steps, kept(:pause, 3, 100)) == :on_a_break
  expect seconds_in(ruling(steps, kept(:pause, 3, 99))) == 99
}

// ## Generated outages

// Most waits are short, so that there are ties, and runs of quick taps.
type Wait = quick(seconds: Few) | slow(seconds: u8)
type Few = Int where 0 <= it <= 6
type Run = Int where 1 <= it <= 25
type Doing = frames(Run, Wait) | pause(Wait)

// What someone presses, from `start`, on a phone that hears of nothing else.
fn presses_for(doings: [Doing], log: [Entry], start: Moment) -> List<KeptPress> {
  var presses = List<KeptPress>(), at = start, number = frame_count(log) + 1
  rewinds_seen = frame_log.rewind_count(log)
  for doing in doings {
    (button, times, wait) = match doing {
      :frames(count, each_one) => (Button.frame, Int(count), each_one)
      :pause(before) => (Button.pause, 1, before)
    }

    for _ in 0..times {
      at += match wait {
        :quick(seconds) => 1s * seconds
        :slow(seconds) => 1s * Int(seconds)
      }

      presses.push(KeptPress {
        press: Press { id: "a", shot_id: "", button, number, rewinds_seen },
        at,
      })

      if button is :frame { number += 1 }
    }
  }

  presses
}

// Adds presses as the server does when it has them at once.
fn with_a_signal(edit log: List<Entry>, presses: [KeptPress], author: Author) {
  for kept in presses {
    count = frame_count(log)
    if kept.press.button is :frame {
      log.push(Entry { kind: :frame, count: count + 1, author, at: kept.at })
    } else if frame_log.is_rolling(log) {
      log.push(Entry { kind: :pause, count, author, at: kept.at })
    }
  }
}

fn deliver(edit log: List<Entry>, kept: KeptPress, now: Moment) -> Moment? {
  :add(at) = rule_on(timeline.of(log), kept, :member("ann"), now) else return none
  (kind, gain) = if kept.press.button is :frame { (Kind.frame, 1) } else { (Kind.pause, 0) }
  log.push(Entry {
    kind,
    count: frame_count(log) + gain,
    author: :member("ann"),
    at,
    is_late: true,
  })

  at
}

type Outing = List<Doing> where it.size <= 6

test "if nobody else does anything, kept presses make the log that a signal would have" (
  before: List<Step>,
  doings: Outing,
  delay: u8,
) {
  var kept_log = log_of(before), signal_log = log_of(before)
  presses = presses_for(doings, kept_log, kept_log.last()?.at else dawn)
  with_a_signal(edit signal_log, presses, :member("ann"))
  now = (presses.last()?.at else dawn) + 1s * Int(delay)
  for press in presses { _ = deliver(edit kept_log, press, now) }
  expect timeline.of(kept_log).map(entry => Entry { ..entry, is_late: false }) == signal_log
}

test "a phone foresees what the server makes of its presses, whatever else it has heard of" (
  before: List<Step>,
  anns: Outing,
  meanwhile: Outing,
  is_ann_meanwhile: Bool,
  is_rewound: Bool,
  delay: u8,
) {
  var log = log_of(before)
  start = log.last()?.at else dawn
  (presses, others) = (presses_for(anns, log, start), presses_for(meanwhile, log, start))
  with_a_signal(edit log, others, :member(if is_ann_meanwhile { "ann" } else { "bo" }))
  now = max(presses.last()?.at else start, log.last()?.at else start) + 1s * Int(delay)
  if is_rewound and delay % 4 == 0 and frame_count(log) > 0 {
    log.push(Entry { kind: :rewind, count: frame_count(log) - 1, author: :member("cy"), at: now })
  }

  var standing = standing_in(log, :member("ann"))
  for press in presses {
    expect standing.add(press, now) == deliver(edit log, press, now)
    as_it_happened = timeline.of(log)
    expect standing == standing_in(as_it_happened, :member("ann"))
    expect standing.timings.pace() == pace.recent(as_it_happened)
    expect (standing.rolling_since() is not none) == frame_log.is_rolling(as_it_happened)
  }
}

// A mark is saved under its frame's position in the timeline, so it relies on this.
test "whatever arrives late, a frame keeps its position in the timeline and its time" (
  before: List<Step>,
  anns: Outing,
  break_after: u8,
) {
  var log = log_of(before)
  start = log.last()?.at else dawn
  presses = presses_for(anns, log, start)
  called = start + 1s * Int(break_after)
  log.push(Entry { kind: :pause, count: frame_count(log), author: :member("bo"), at: called })
  now = max(presses.last()?.at else start, called)
  for press in presses {
    earlier = timeline.of(log)
    settled = (earlier.find_last_where(entry => entry.kind is :frame) else -1) + 1
    _ = deliver(edit log, press, now)
    expect timeline.of(log)[..settled] == earlier[..settled]
  }
}
