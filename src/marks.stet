// Waits that the crew have said afterwards were breaks. A mark isn't an entry in the log, so it
// can't affect a tap, the count or a break that's going on.
import ./frame_log { Author, Entry, frame_count, is_in_order, rolling_since }
import ./pace { frame_times, micros_taken }

// Who marked each wait, by the position in the timeline of the frame that ended it.
pub type Marks = Map<Int, Author>

// The timeline as it would be if each marked break had been called. The pace is read from this.
pub fn as_if_called(take log: List<Entry>, marks: Marks) -> List<Entry> {
  claim if marks.is_empty() { result == old log }
  claim is_the_same_shoot(result, old log)
  claim frame_times(result) == unmarked_times(old log, marks)

  if marks.is_empty() { return log }

  var called = List<Entry>()
  for position, entry in log {
    invariant is_the_same_shoot(called, log[..position])
    invariant frame_times(called) == unmarked_times(log[..position], marks)

    if entry.kind is :frame and marks.get(position) is some(author) {
      called.push(Entry { kind: :pause, count: frame_count(called), author, at: entry.at })
    }

    called.push(entry)
  }

  called
}

// Whether the frames and rewinds are the same, and the crew are on a break in both or in neither.
pub spec fn is_the_same_shoot(called: [Entry], log: [Entry]) -> Bool {
  called.filter(it => it.kind is not :pause) == log.filter(it => it.kind is not :pause)
    and frame_count(called) == frame_count(log)
    and rolling_since(called) == rolling_since(log)
    and (not is_in_order(log) or is_in_order(called))
}

// The microseconds of every frame that has a time and isn't marked, newest first.
pub spec fn unmarked_times(log: [Entry], marks: Marks) -> [Int] {
  latest = log.last() else return []
  earlier = log[..log.size - 1]
  match micros_taken(earlier, latest) {
    some(micros) if not marks.has(earlier.size) => [micros] + unmarked_times(earlier, marks)
    else => unmarked_times(earlier, marks)
  }
}

// Marking a frame gives the times of a log in which the break was called at any point in its wait.
// `frame` is the first one in `after`, or is past its end if none has been taken yet.
pub proof fn a_mark_is_as_good_as_a_call(
  before: [Entry],
  call: Entry,
  after: [Entry],
  frame: Size,
  marks: Marks,
) {
  require call.kind is :pause
  require every at, entry in after {
    if at <= frame { (entry.kind is :frame) == (at == frame) }
  }

  require every position: Int { marks.has(position) == (position == before.size + frame) }
  claim unmarked_times(before + after, marks) == frame_times(before + [call] + after)
  claim rolling_since(before + [call] + after)
    == (if frame < after.size { rolling_since(before + after) } else { none })

  if after.is_empty() {
    prove every end in 0..=before.size {
      unmarked_times(before[..end], marks) == frame_times(before[..end])
    }
  } else {
    earlier = after[..after.size - 1]
    a_mark_is_as_good_as_a_call(before, call, earlier, frame, marks)
    prove (before + after)[..before.size + earlier.size] == before + earlier
    prove (before + [call] + after)[..before.size + after.size] == before + [call] + earlier
  }
}
