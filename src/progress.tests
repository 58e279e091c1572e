import ./frame_log { Step, log_of }

test "a long log is thinned, but keeps its ends and the whole drop of a rewind" {
  run = List.filled(503, Step.frame(30))
  counts = points(log_of(run + [Step.rewind(9, 250)] + run)).map(point => point.count)
  expect counts.size < 70 and counts.first() == 1 and counts.last() == 753
  peak = counts.find(503) else never
  expect counts[peak..peak + 3] == [503, 250, 251]
}
