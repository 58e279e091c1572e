// A shot's log is a list of entries that only ever grows. Which frames are in the film, and which
// were abandoned, is worked out from it, so the two can never disagree.

// A `pause` is the start of a break.
pub type Kind = frame | rewind | pause

// The sample shoot's crew have no accounts, so its entries hold their names.
pub type Author = member(id: Text) | made_up(name: Text)

// `count` is how many frames the film has once this entry is made. For a frame that's its number,
// and for a rewind it's the number of the last good frame. A late entry was kept on its phone, or
// its request stalled for over five seconds on the way. Either way it's dated when it was pressed.
pub data Entry { kind: Kind, count: Size, author: Author, at: Moment, is_late: Bool = false }

// Whether this entry may come next, when the film has `count` frames.
pub fn Entry.follows(self, count: Size) -> Bool {
  match @kind {
    :frame => @count - 1 == count
    :rewind => @count < count
    :pause => @count == count
  }
}

pub fn frame_count(log: [Entry]) -> Size { log.last()?.count else 0 }

// That frame may have been abandoned since.
pub fn newest_frame_time(log: [Entry]) -> Moment? {
  claim (result is none) == log.all(entry => entry.kind is not :frame)
  claim every position, entry in log {
    if entry.kind is :frame
        and (every later in position + 1..log.size { log[later].kind is not :frame }) {
      result == entry.at
    }
  }

  log.last_where(entry => entry.kind is :frame)?.at
}

// Whether a frame has been taken, with no break since.
pub fn is_rolling(log: [Entry]) -> Bool {
  claim result == (rolling_since(log) is not none)

  log.last_where(entry => entry.kind is not :rewind)?.kind == :frame
}

// When the latest frame was taken, abandoned or not, unless there's been a break since.
pub spec fn rolling_since(log: [Entry]) -> Moment? {
  latest = try log.last()
  match latest.kind {
    :frame => latest.at
    :rewind => rolling_since(log[..log.size - 1])
    :pause => none
  }
}

// `State.log` claims this of every saved log.
pub spec fn is_in_order(log: [Entry]) -> Bool {
  every at in 0..log.size {
    log[at].follows(if at == 0 { 0 } else { log[at - 1].count })
  }
}

// A frame is in the film unless a later rewind went back to before it.
pub spec fn is_in_film(log: [Entry], at: Int) -> Bool {
  0 <= at < log.size and log[at].kind is :frame and every later in at + 1..log.size {
    if log[later].kind is :rewind { log[later].count >= log[at].count }
  }
}

// Returns where each of the film's frames is in the log, starting with frame 1.
pub fn film(log: [Entry]) -> List<Size> {
  // The film has a frame for each number up to the count.
  claim if is_in_order(log) { result.size == frame_count(log) }
  claim if is_in_order(log) {
    every n in 0..result.size { is_in_film(log, result[n]) and log[result[n]].count == n + 1 }
  }

  // No frame of the film is left out, so no two of them share a number.
  claim if is_in_order(log) {
    every at in 0..log.size {
      if is_in_film(log, at) { result.get(log[at].count - 1) == at }
    }
  }

  var positions = List<Size>()
  for position, entry in log {
    match entry.kind {
      :frame => positions.push(position)
      :rewind => positions.truncate(entry.count)
      :pause => {}
    }
  }

  positions
}

// A press of the button, with what that phone was showing. A rewind frees numbers to be used again,
// so the number alone wouldn't say which frame was meant.
pub data Tap { number: Int, rewinds_seen: Int }

pub fn rewind_count(log: [Entry]) -> Size { log.count(entry => entry.kind is :rewind) }

pub fn next_tap(log: [Entry]) -> Tap {
  Tap { number: frame_count(log) + 1, rewinds_seen: rewind_count(log) }
}

// Why a tap makes no frame. `taken` has the position of the frame that got there first.
pub type Clash = taken(position: Size) | rewound | out_of_turn

pub fn clash(log: [Entry], tap: Tap) -> Clash? {
  // Just the next number is accepted, and only from a phone that has seen every rewind.
  claim if is_in_order(log) {
    (result is none)
      == (tap.number == frame_count(log) + 1
        and tap.rewinds_seen == log.count(entry => entry.kind is :rewind))
  }

  // Whoever is second is pointed to the film's frame of that number, and never an abandoned one.
  claim if is_in_order(log) and 1 <= tap.number <= frame_count(log) {
    result is some(:taken(first)) and is_in_film(log, first) and log[first].count == tap.number
  }

  if tap.number >= 1 and film(log).get(tap.number - 1) is some(position) { return :taken(position) }
  if tap.rewinds_seen != rewind_count(log) { return :rewound }
  if tap.number != frame_count(log) + 1 { return :out_of_turn }
  none
}

// Nobody can tell which photo a tap was for. So for this long after a frame, anyone else's tap is
// taken to be for that same one.
pub const same_photo_time = 5s

// Returns the position of the newest frame, if a tap by `who` would still be for its photo. A break
// or a rewind since then makes no difference.
pub fn just_logged(log: [Entry], who: Author, now: Moment) -> Size? {
  claim if result is some(at) { is_just_logged(log, at, who, now) }
  claim every at in 0..log.size {
    if is_just_logged(log, at, who, now) { result == at }
  }

  position = try log.find_last_where(entry => entry.kind is :frame)
  age = now - log[position].at

  // A query may find a frame that's slightly later than its `now`. But if the server's clock is set
  // back an hour, the others mustn't have to wait that long.
  if log[position].author == who or age >= same_photo_time or age <= -same_photo_time {
    return none
  }

  position
}

// Whether this is the newest frame, is someone else's, and is within five seconds of `now`.
pub spec fn is_just_logged(log: [Entry], at: Int, who: Author, now: Moment) -> Bool {
  frame = log.get(at) else return false
  frame.kind is :frame
    and frame.author != who
    and -5_000_000 < now.micros() - frame.at.micros() < 5_000_000
    and every later in at + 1..log.size { log[later].kind is not :frame }
}
