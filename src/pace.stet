// How long frames are taking. Nothing here asks whether a frame is in the film, so the time that an
// abandoned one took counts like any other.
import ../share/timings { Pace, Timings }
import ./frame_log { Entry, rolling_since }

// A frame's time runs from the frame before it. The first has none, and nor has one after a break.
pub fn time_taken(log: [Entry], position: Size) -> Duration? {
  require position < log.size
  claim result?.micros() == micros_taken(log[..position], log[position])

  entry = log[position]
  if entry.kind is not :frame { return none }
  previous = try log[..position].last_where(earlier => earlier.kind is not :rewind)
  if previous.kind is not :frame { return none }
  max(entry.at - previous.at, 0s)  // The server's clock may have been set back.
}

pub spec fn micros_taken(earlier: [Entry], entry: Entry) -> Int? {
  since = try rolling_since(earlier)
  if entry.kind is :frame { max(entry.at.micros() - since.micros(), 0) } else { none }
}

// The microseconds of every frame that has a time, newest first.
pub spec fn frame_times(log: [Entry]) -> [Int] {
  latest = log.last() else return []
  earlier = log[..log.size - 1]
  match micros_taken(earlier, latest) {
    some(micros) => [micros] + frame_times(earlier)
    none => frame_times(earlier)
  }
}

// The mean time of the most recent frames, or none until one of them has a time. If the oldest of
// those was caught up on, it's no quicker than the mean back to the wait, which would be left out.
pub fn recent(log: [Entry]) -> Pace? {
  spec times = frame_times(log)
  claim (result is none) == times.is_empty()
  claim if result is some(pace) {
    pace.micros()
      == max(mean_micros(times, min(times.size, 20)), mean_micros(times, back_to_wait(times, 20)))
  }

  so_far = timings_of(log)
  prove so_far.recent.map(time => time.micros()) == times[..min(times.size, 20)]
  prove if back_to_wait(times, 21) > 0 {
    times[..back_to_wait(times, 21)] == times[..20] + times[20..back_to_wait(times, 21)]
  }

  so_far.pace()
}

pub fn timings_of(log: [Entry]) -> Timings {
  claim sums_up(result, frame_times(log))

  var so_far = Timings {}
  for position in 0..log.size {
    invariant sums_up(so_far, frame_times(log[..position]))

    took = time_taken(log, position) else continue
    spec earlier = frame_times(log[..position])
    spec before = so_far
    prove frame_times(log[..position + 1]) == [took.micros()] + earlier
    so_far.add(took)
    proof adding_sums_up(before, so_far, took, earlier)
  }

  so_far
}

// Whether these are the newest 20 of the times, and the run before them.
pub spec fn sums_up(timings: Timings, times: [Int]) -> Bool {
  wait = back_to_wait(times, 21)
  has_run = match timings.run_up {
    some(run) => 21 <= wait <= times.size
      and run.frames == wait - 20
      and run.total.micros() == min(times[20..wait].sum(), 1 << 60)
    none => wait == 0
  }

  has_run
    and timings.recent.size == min(times.size, 20)
    and (every at, took in timings.recent { took.micros() == times[at] })
    and every time in times { time >= 0 }
}

proof fn adding_sums_up(before: Timings, after: Timings, took: Duration, earlier: [Int]) {
  require sums_up(before, earlier) and took >= 0s and after.follows(before, took)
  claim sums_up(after, [took.micros()] + earlier)

  times = [took.micros()] + earlier
  wait = back_to_wait(earlier, 20)
  a_new_time_moves_the_wait(took.micros(), earlier, 20)
  prove if wait > 0 { times[20..wait + 1] == [earlier[19]] + earlier[20..wait] }
}

proof fn a_new_time_moves_the_wait(time: Int, earlier: [Int], count: Int) {
  require count >= 1
  decreases max(earlier.size + 1 - count, 0)
  claim back_to_wait([time] + earlier, count + 1)
    == (if back_to_wait(earlier, count) == 0 { 0 } else { back_to_wait(earlier, count) + 1 })

  if count <= earlier.size { a_new_time_moves_the_wait(time, earlier, count + 1) }
}

// The mean of the first `count` times is at least 1 ms. Their sum stops at the longest Duration,
// which is 36,000 years.
pub spec fn mean_micros(times: [Int], count: Int) -> Int {
  if 1 <= count <= times.size { max(min(times[..count].sum(), 1 << 60) / count, 1000) } else { 0 }
}

// The fewest of the times, from `count` up, that end with one of five seconds or more. It's 0 if
// there's no such wait.
pub spec fn back_to_wait(times: [Int], count: Int) -> Int {
  decreases max(times.size + 1 - count, 0)
  claim result == 0 or count <= result <= times.size

  time = times.get(count - 1) else return 0
  if time >= 5_000_000 { count } else { back_to_wait(times, count + 1) }
}

// Neither the start of a break nor the frame that ends it moves the pace, however long it lasts.
pub proof fn a_break_leaves_the_pace_alone(log: [Entry], start: Size) {
  require start < log.size and log[start].kind is :pause
  require every at in start..log.size - 1 { log[at].kind is not :frame }
  claim recent(log) == recent(log[..start])

  prove every end in start + 1..log.size { rolling_since(log[..end]) is none }
  prove every end in start..=log.size { frame_times(log[..end]) == frame_times(log[..start]) }
}

pub proof fn a_rewind_leaves_the_pace_alone(log: [Entry]) {
  require log.size > 0 and log[log.size - 1].kind is :rewind
  claim recent(log) == recent(log[..log.size - 1])
}
