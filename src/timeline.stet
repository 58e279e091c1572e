// A log is saved in the order that its entries arrived. That's the order that they happened in,
// except that a late entry may be from before a break that arrived first. Whatever depends on
// breaks reads this timeline.
import ./frame_log { Entry, frame_count, is_in_order }

pub fn of(take log: List<Entry>) -> List<Entry> {
  if not log.any(entry => entry.is_late) { return log }

  var timeline = List<Entry>()
  for entry in take log { add(edit timeline, entry) }
  timeline
}

fn add(edit timeline: List<Entry>, take entry: Entry) {
  place = if entry.is_late { place_for(timeline, entry.at) } else { timeline.size }
  for later in place..timeline.size { timeline[later].count = entry.count }
  timeline.insert(place, entry)
}

// Where a late entry goes, which is before any breaks at the end that were called after it.
pub fn place_for(timeline: [Entry], at: Moment) -> Size {
  last_before = timeline.find_last_where(entry => entry.kind is not :pause or entry.at <= at)
  (last_before else return 0) + 1
}
