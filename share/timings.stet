// As much of the frames' times as the pace needs. It's small however long the log is, so a phone is
// sent it, and adds its own taps while it has no signal.
import time { Milliseconds }

// This is enough to smooth over one fiddly pose, and few enough to notice a crew that's tiring.
const recent_frames = 20

// Nobody poses and takes a frame in less time. A quicker tap is catching up on a frame that was
// taken earlier, and its real time is in the wait before that run of taps.
const quickest_pose = 5s

pub type Pace = Duration where it > 0s

pub data Timings {
  recent: List<Milliseconds> = [],  // newest first
  run_up: Run? = none,              // the frames before those, back to the nearest wait
}

pub data Run { frames: Size, total: Milliseconds }

pub fn Timings.add(edit self, took: Duration) {
  @recent.insert(0, took)
  if @recent.size <= recent_frames { return }
  oldest = @recent.remove(@recent.size - 1)
  @run_up = if oldest >= quickest_pose {
    Run { frames: 1, total: oldest }
  } else {
    @run_up.map(run => Run { frames: run.frames + 1, total: run.total + oldest })
  }
}

// The mean time of the most recent frames, or none until one of them has a time. If the oldest of
// those was caught up on, it's no quicker than the mean back to the wait, which would be left out.
pub fn Timings.pace(self) -> Pace? {
  oldest = try @recent.last()
  var total = 0s
  for took in @recent { total += took }
  mean = max(total / @recent.size, 1ms)
  match @run_up {
    some(run) if oldest < quickest_pose =>
      max(mean, (total + run.total) / (@recent.size + run.frames))
    else => mean
  }
}
