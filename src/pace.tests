import ./frame_log { Step, log_of }

test "there's no pace until the second frame" {
  expect recent([]) is none
  expect recent(log_of([:frame(500)])) is none
  expect recent(log_of([:frame(500), :frame(30), :frame(60)])) == 45s
}

test "abandoned frames count toward the pace, and so does the time to reset the set" {
  expect recent(log_of([:frame(0), :frame(10), :frame(110), :rewind(20, 1)])) == 60s
  expect recent(log_of([:frame(0), :frame(10), :frame(110), :rewind(20, 1), :frame(100)])) == 80s
}

test "a break is left out, even if there's a rewind during it" {
  steps: List<Step> = [:frame(0), :frame(30), :pause(5), :rewind(900, 1), :frame(900), :frame(50)]
  expect recent(log_of(steps)) == 40s
}

test "only the last 20 frames count" {
  var steps: List<Step> = [:frame(0), :frame(210)]
  steps.extend(List.filled(19, Step.frame(10)))
  expect recent(log_of(steps)) == 20s
  steps.push(:frame(10))
  expect recent(log_of(steps)) == 10s
}

test "the last 20 frames reach back to the wait before quick taps, but never to a quicker pace" {
  opening: List<Step> = [:frame(0), :frame(900), :frame(120)]
  expect recent(log_of(opening + List.filled(29, Step.frame(0)))) == 4s
  expect recent(log_of(opening + List.filled(29, Step.frame(5)))) == 5s

  // These taps came just after a break, so the log has no wait for them.
  caught_up = opening + [Step.pause(0)] + List.filled(40, Step.frame(0))
  expect recent(log_of(caught_up + List.filled(19, Step.frame(60)))) == 57s
}

test "a clock that's set back doesn't make a frame take less than no time" {
  var log = log_of([:frame(0), :frame(30)])
  log[1].at -= 1h
  expect time_taken(log, 1) == 0s and recent(log) == 1ms
}

// Frames that are taken one after another and only then tapped in, `tap_seconds` apart.
data Batch { frames: BatchSize, tap_seconds: TapSeconds }

type BatchSize = Int where 1 <= it <= 40
type TapSeconds = Int where 0 <= it <= 4
type PoseSeconds = Int where 5 <= it <= 600

test "however late a steady crew taps its frames in, the pace is the one that they shot at" (
  pose_seconds: PoseSeconds,
  batches: List<Batch>,
) {
  var steps: List<Step> = [:frame(0)]
  for batch in batches {
    steps.push(:frame(u16(batch.frames * pose_seconds)))
    steps.extend(List.filled(batch.frames - 1, Step.frame(u16(batch.tap_seconds))))

    // The tapping takes a little time too.
    pace = recent(log_of(steps)) else never
    expect 1s * pose_seconds <= pace <= 1s * pose_seconds + 4s
  }
}
