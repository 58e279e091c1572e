// As much of the frames' times as the pace needs. It's small however long the log is, so a phone is
// sent it, and adds its own taps while it has no signal.
import time { Milliseconds }

// This is enough to smooth over one fiddly pose, and few enough to notice a crew that's tiring.
const recent_frames = 20

// Nobody poses and takes a frame in less time. A quicker tap is catching up on a frame that was
// taken earlier, and its real time is in the wait before that run of taps.
const quickest_pose = 5s

// A frame that took this long may be marked as coming after a break.
pub const shortest_markable_wait = 2m

pub type Pace = Duration where it > 0s

pub data Timings {
  recent: List<Milliseconds> = [],  // newest first
  run_up: Run? = none,              // the frames before those, back to the nearest wait
}

pub data Run { frames: Size, total: Milliseconds }

pub fn Timings.add(edit self, took: Duration) {
  claim @follows(old self, took)

  @recent.insert(0, took)
  if @recent.size <= recent_frames { return }
  oldest = @recent.remove(@recent.size - 1)
  @run_up = if oldest >= quickest_pose {
    Run { frames: 1, total: oldest }
  } else {
    @run_up.map(run => Run {
      frames: Size.of(run.frames + 1) else panic("a log isn't that long"),
      total: run.total + oldest,
    })
  }
}

// Whether these are `before`, with a frame that took this long.
pub spec fn Timings.follows(self, before: Timings, took: Duration) -> Bool {
  oldest = before.recent.last() else 0s
  has_run_up = match @run_up {
    _ if before.recent.size < 20 => @run_up == before.run_up
    some(run) if oldest >= 5s => run.frames == 1 and run.total == oldest
    some(run) => before.run_up is some(was)
      and run.frames == was.frames + 1
      and run.total == was.total + oldest
    none => oldest < 5s and before.run_up is none
  }

  has_run_up
    and @recent.size
      == (if before.recent.size < 20 { before.recent.size + 1 } else { before.recent.size })
    and @recent[0] == took
    and every at in 1..@recent.size { @recent[at] == before.recent[at - 1] }
}

// The mean time of the most recent frames, or none until one of them has a time. If the oldest of
// those was caught up on, it's no quicker than the mean back to the wait, which would be left out.
pub fn Timings.pace(self) -> Pace? {
  oldest = try @recent.last()
  total = sum_of(@recent)
  mean = max(total / @recent.size, 1ms)
  match @run_up {
    some(run) if oldest < quickest_pose =>
      max(mean, (total + run.total) / (@recent.size + run.frames))
    else => mean
  }
}

fn sum_of(times: [Milliseconds]) -> Duration {
  claim if times.all(time => time >= 0s) {
    result.micros() == min(times.map(time => time.micros()).sum(), 1 << 60)
  }

  var total = 0s
  for done, time in times {
    invariant if times.all(it => it >= 0s) {
      total >= 0s and total.micros() == min(times[..done].map(it => it.micros()).sum(), 1 << 60)
    }

    total += time
  }

  total
}
