test "a span is in whole minutes, and leaves out a part that's zero" {
  expect [59s, 119s, 1h, 125m].map(span) == ["under a minute", "1 min", "1 h", "2 h 5 min"]
}

test "a frame's time is to the nearest second" {
  expect [400ms, 41.5s, 99s, 125s].map(frame_time) == ["under 1 s", "42 s", "99 s", "2 min 5 s"]
}
