import ../share/press { Button, Press }
import ./frame_log { Step, dawn, log_of }

// Ann logs frames 1 and 2, at 0 and 60 seconds.
const two_frames: List<Step> = [:frame(0), :frame(60)]

fn kept(button: Button, number: Int, seconds: Int, rewinds_seen: Int = 0) -> KeptPress {
  press = Press { id: "a", shot_id: "heron", button, number, rewinds_seen }
  KeptPress { press, at: dawn + 1s * seconds }
}

// The press arrives ten minutes after the first frame.
fn ruling(steps: [Step], press: KeptPress, who: Str = "bo") -> Ruling {
  rule_on(log_of(steps), press, :member(who), dawn + 10m)
}

fn seconds_in(added: Ruling) -> Int? {
  :add(entry) = added else return none
  (entry.at - dawn) / 1s
}

test "a kept tap is dated when it was tapped, between the frame before it and its arrival" {
  expect ruling(two_frames, kept(:frame, 3, 61))
    == :add(Entry { kind: :frame, count: 3, author: :member("bo"), at: dawn + 61s, is_late: true })
  expect seconds_in(ruling(two_frames, kept(:frame, 3, 59))) == 60
  expect seconds_in(ruling(two_frames, kept(:frame, 3, 601))) == 600
  expect seconds_in(ruling([], kept(:frame, 1, -5))) == -5
}

test "a kept tap is matched by its number alone" {
  expect seconds_in(ruling([:frame(599)], kept(:frame, 2, 600))) == 600
  expect ruling(two_frames, kept(:frame, 2, 300)) == :taken(1)
  number = each(Int.min_value(), 0, 4, Int.max_value())
  expect ruling(two_frames, kept(:frame, number, 300)) == :refuse(:out_of_turn)
}

test "nothing is logged that missed a rewind, even if its number is next or is in the film" {
  steps = two_frames + [Step.rewind(9, 1)]
  (button, number) = (each(Button.frame, Button.pause), each(1, 2, 3))
  expect ruling(steps, kept(button, number, 300)) == :refuse(:rewound)
  expect seconds_in(ruling(steps, kept(button, 2, 300, rewinds_seen: 1))) == 300
}

test "nothing is logged that's over 24 hours old" {
  press = kept(each(Button.frame, Button.pause), 3, 90)
  expect rule_on(log_of(two_frames), press, :member("bo"), press.at + 24h) is :add(_)
  expect rule_on(log_of(two_frames), press, :member("bo"), press.at + 24h + 1ms)
    == :refuse(:too_old)
}

test "nothing is logged while the server's clock is earlier than the newest frame" {
  press = kept(each(Button.frame, Button.pause), 2, 30)
  expect ruling([:frame(601)], press, who: "ann") == :refuse(:clock_set_back)
}

test "a kept break starts when it was called, unless the log has a later frame" {
  expect ruling(two_frames, kept(:pause, 3, 70))
    == :add(Entry { kind: :pause, count: 2, author: :member("bo"), at: dawn + 70s, is_late: true })
  expect seconds_in(ruling(two_frames, kept(:pause, 2, 60))) == 60
  expect ruling(two_frames, kept(:pause, each(2, 3), 59)) == :refuse(:overtaken)
  expect ruling([], kept(:pause, 2, 59)) == :refuse(:out_of_turn)
}

test "a kept break isn't dropped for a frame that its caller had already tapped" {
  expect seconds_in(ruling(two_frames, kept(:pause, 3, 59), who: "ann")) == 60
  expect ruling(two_frames, kept(:pause, 2, 59), who: "ann") == :refuse(:overtaken)
}

test "a kept break adds nothing during another, but does start before a later one" {
  steps = two_frames + [Step.pause(40)]
  expect ruling(steps, kept(:pause, 3, 100)) == :on_a_break
  expect seconds_in(ruling(steps, kept(:pause, 3, 99))) == 99
}
