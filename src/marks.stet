// Waits that the crew have said afterwards were breaks. A mark isn't an entry in the log, so it
// can't affect a tap, the count or a break that's going on.
import ./frame_log { Author, Entry }

// Who marked each wait, by the position in the timeline of the frame that ended it.
pub type Marks = Map<Int, Author>

// The timeline as it would be if each marked break had been called. The pace is read from this.
pub fn as_if_called(take log: List<Entry>, marks: Marks) -> List<Entry> {
  if marks.is_empty() { return log }

  var called = List<Entry>()
  for position, entry in log {
    if entry.kind is :frame and marks.get(position) is some(author) {
      called.push(Entry {
        kind: :pause,
        count: frame_log.frame_count(called),
        author,
        at: entry.at,
      })
    }

    called.push(entry)
  }

  called
}
