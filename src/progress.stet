// How the film has grown through the day, for the chart.
import ./frame_log { Entry }

// A phone's chart is too narrow to show more of a steady run of frames than this.
const steady_points = 60

pub data Point { at: Moment, count: Size }

// This thins out a long log, but keeps its ends, and the corners at each rewind and break.
pub fn points(log: [Entry]) -> List<Point> {
  stride = log.size / steady_points + 1
  var kept = List<Point>()
  for position, entry in log {
    neighbors = log[max(position - 1, 0)..min(position + 2, log.size)]
    is_corner = position == log.size - 1 or neighbors.any(near => near.kind is not :frame)
    if is_corner or position % stride == 0 { kept.push(Point { at: entry.at, count: entry.count }) }
  }

  kept
}
