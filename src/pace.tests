import ./frame_log { Step, log_of }

test "there's no pace until the second frame" {
  expect recent([]) is none
  expect recent(log_of([:frame(500)])) is none
  expect recent(log_of([:frame(500), :frame(30), :frame(60)])) == 45s
}

test "abandoned frames count toward the pace, and so does the time to reset the set" {
  expect recent(log_of([:frame(0), :frame(10), :frame(110), :rewind(20, 1)])) == 60s
  expect recent(log_of([:frame(0), :frame(10), :frame(110), :rewind(20, 1), :frame(100)])) == 80s
}

test "a break is left out, even if there's a rewind during it" {
  steps: List<Step> = [:frame(0), :frame(30), :pause(5), :rewind(900, 1), :frame(900), :frame(50)]
  expect recent(log_of(steps)) == 40s
}

test "only the last 20 frames count" {
  var steps: List<Step> = [:frame(0), :frame(210)]
  steps.extend(List.filled(19, Step.frame(10)))
  expect recent(log_of(steps)) == 20s
  steps.push(:frame(10))
  expect recent(log_of(steps)) == 10s
}

test "a clock that's set back doesn't make a frame take less than no time" {
  var log = log_of([:frame(0), :frame(30)])
  log[1].at -= 1h
  expect time_taken(log, 1) == 0s and recent(log) == 1ms
}
