// A log is saved in the order that its entries arrived. That's the order that they happened in,
// except that a late entry may be from before a break that arrived first. Whatever depends on
// breaks reads this timeline.
import ./frame_log { Entry, frame_count, is_in_order, newest_frame_time, rewind_count }

pub fn of(take log: List<Entry>) -> List<Entry> {
  claim if not (old log).any(entry => entry.is_late) { result == old log }
  claim has_same_frames(result, old log)

  if not log.any(entry => entry.is_late) { return log }

  var timeline = List<Entry>()
  for done, entry in log {
    invariant has_same_frames(timeline, log[..done])

    add(edit timeline, entry)
  }

  timeline
}

// Only breaks are moved, so the film is the saved log's.
pub spec fn has_same_frames(timeline: [Entry], log: [Entry]) -> Bool {
  timeline.size == log.size
    and timeline.filter(it => it.kind is not :pause) == log.filter(it => it.kind is not :pause)
    and frame_count(timeline) == frame_count(log)
    and rewind_count(timeline) == rewind_count(log)
    and newest_frame_time(timeline) == newest_frame_time(log)
    and (not is_in_order(log) or is_in_order(timeline))
}

fn add(edit timeline: List<Entry>, entry: Entry) {
  spec appended = old timeline + [entry]
  claim has_same_frames(timeline, appended)

  place = if entry.is_late { place_for(timeline, entry.at) } else { timeline.size }
  breaks = timeline[place..].map(later => Entry { ..later, count: entry.count })
  spec (before, moved) = (timeline[..place], timeline[place..])
  prove timeline == before + moved
  prove moved.filter(it => it.kind is not :pause).is_empty()
  prove breaks.filter(it => it.kind is not :pause).is_empty()
  prove if is_in_order(timeline) {
    every later in moved { later.count == frame_count(before) }
  }

  timeline.truncate(place)
  timeline.push(entry)
  timeline.append(breaks)
}

// Where a late entry goes, which is before any breaks at the end that were called after it.
pub fn place_for(timeline: [Entry], at: Moment) -> Size {
  claim result <= timeline.size
  claim every later in result..timeline.size {
    timeline[later].kind is :pause and timeline[later].at > at
  }

  claim result == 0 or timeline[result - 1].kind is not :pause or timeline[result - 1].at <= at

  last_before = timeline.find_last_where(entry => entry.kind is not :pause or entry.at <= at)
  (last_before else return 0) + 1
}
