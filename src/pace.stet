// How long frames are taking. Nothing here asks whether a frame was kept, so the time that an
// abandoned one took counts like any other.
import ../share/timings { Pace, Timings }
import ./frame_log { Entry, rolling_since }

// A frame's time runs from the frame before it. The first has none, and nor has one after a break.
pub fn time_taken(log: [Entry], position: Size) -> Duration? {
  require position < log.size
  claim result?.micros() == micros_taken(log[..position], log[position])

  entry = log[position]
  if entry.kind is not :frame { return none }
  previous = try log[..position].last_where(earlier => earlier.kind is not :rewind)
  if previous.kind is not :frame { return none }
  max(entry.at - previous.at, 0s)  // The server's clock may have been set back.
}

pub spec fn micros_taken(earlier: [Entry], entry: Entry) -> Int? {
  since = try rolling_since(earlier)
  if entry.kind is :frame { max(entry.at.micros() - since.micros(), 0) } else { none }
}

// The microseconds of every frame that has a time, newest first.
pub spec fn frame_times(log: [Entry]) -> [Int] {
  latest = log.last() else return []
  earlier = log[..log.size - 1]
  match micros_taken(earlier, latest) {
    some(micros) => [micros] + frame_times(earlier)
    none => frame_times(earlier)
  }
}

// The mean time of the most recent frames, or none until one of them has a time. If the oldest of
// those was caught up on, it's no quicker than the mean back to the wait, which would be left out.
pub fn recent(log: [Entry]) -> Pace? {
  spec times = frame_times(log)
  claim (result is none) == times.is_empty()
  claim if result is some(pace) {
    pace.micros()
      == max(mean_micros(times, min(times.size, 20)), mean_micros(times, back_to_wait(times, 20)))
  }

  timings_of(log).pace()
}

pub fn timings_of(log: [Entry]) -> Timings {
  var so_far = Timings {}
  for position in 0..log.size {
    if time_taken(log, position) is some(took) { so_far.add(took) }
  }

  so_far
}

// The mean of the first `count` times is at least 1 ms. Their sum stops at the longest Duration,
// which is 36,000 years.
pub spec fn mean_micros(times: [Int], count: Int) -> Int {
  if 1 <= count <= times.size { max(min(times[..count].sum(), 1 << 60) / count, 1000) } else { 0 }
}

// The fewest of the times, from `count` up, that end with one of five seconds or more. It's 0 if
// there's no such wait.
pub spec fn back_to_wait(times: [Int], count: Int) -> Int {
  decreases max(times.size + 1 - count, 0)

  time = times.get(count - 1) else return 0
  if time >= 5_000_000 { count } else { back_to_wait(times, count + 1) }
}

// Neither the start of a break nor the frame that ends it moves the pace, however long it lasts.
pub proof fn a_break_leaves_the_pace_alone(log: [Entry], start: Size) {
  require start < log.size and log[start].kind is :pause
  require every at in start..log.size - 1 { log[at].kind is not :frame }
  claim recent(log) == recent(log[..start])

  prove every end in start + 1..log.size { rolling_since(log[..end]) is none }
  prove every end in start..=log.size { frame_times(log[..end]) == frame_times(log[..start]) }
}

pub proof fn a_rewind_leaves_the_pace_alone(log: [Entry]) {
  require log.size > 0 and log[log.size - 1].kind is :rewind
  claim recent(log) == recent(log[..log.size - 1])
}
