// How long frames are taking. Nothing here asks whether a frame was kept, so the time that an
// abandoned one took counts like any other.
import ./frame_log { Entry }

// This is enough to smooth over one fiddly pose, and few enough to notice a crew that's tiring.
const recent_frames = 20

pub type Pace = Duration where it > 0s

// A frame's time runs from the frame before it. The first has none, and nor has one after a break.
pub fn time_taken(log: [Entry], position: Size) -> Duration? {
  require position < log.size

  entry = log[position]
  previous = try log[..position].last_where(earlier => earlier.kind is not :rewind)
  if entry.kind is not :frame or previous.kind is not :frame { return none }
  max(entry.at - previous.at, 0s)  // The server's clock may have been set back.
}

// The mean time of the most recent frames, or none until one of them has a time.
pub fn recent(log: [Entry]) -> Pace? { mean_time(log.filter(entry => entry.kind is not :rewind)) }

fn mean_time(log: [Entry]) -> Pace? {
  var total = 0s, count = 0
  for position in reverse 0..log.size {
    total += time_taken(log, position) else continue
    count += 1
    if count == recent_frames { break }
  }

  if count == 0 { none } else { max(total / count, 1ms) }
}

pub proof fn a_rewind_leaves_the_pace_alone(log: [Entry]) {
  require log.size > 0 and log[log.size - 1].kind is :rewind
  claim recent(log) == recent(log[..log.size - 1])
}
