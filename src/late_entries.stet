// What a kept tap or break adds to the log when it arrives.
import ../share/press { Fate, KeptPress, max_press_age }
import ../share/standing { Standing }
import ./frame_log
import ./frame_log { Author, Entry, frame_count, is_in_order }
import ./pace
import ./timeline

// `taken` has the position of the frame that got there first.
pub type Ruling = add(at: Moment) | on_a_break | taken(position: Size) | refuse(Fate)

// The shot is on set, and `log` is its timeline.
pub fn rule_on(log: [Entry], kept: KeptPress, who: Author, now: Moment) -> Ruling {
  spec age = now.micros() - kept.at.micros()
  spec is_current = kept.press.rewinds_seen == log.count(entry => entry.kind is :rewind)
    and age <= 24 * 3_600_000_000

  // Whatever a phone sends, its entry isn't in the future, or before the frame before it.
  claim if result is :add(time) { time <= now and is_after_newest_frame(log, time) }

  // It has the time of its press if that's allowed, and otherwise the nearest one that is.
  claim if result is :add(time) {
    if kept.at > now {
      time == now
    } else if is_after_newest_frame(log, kept.at) {
      time == kept.at
    } else {
      time == frame_log.newest_frame_time(log)
    }
  }

  claim if result is :add(time) { is_current and 0s <= now - time <= 24h }
  claim if kept.press.button is :frame {
    is_next = kept.press.number == frame_count(log) + 1
    (result is :add(_)) == (is_current and is_next and is_after_newest_frame(log, now))
      and result is not :on_a_break
  }

  claim result != :refuse(:logged)
  claim if is_in_order(log)
      and kept.press.button is :frame
      and is_current
      and 1 <= kept.press.number <= frame_count(log) {
    result is :taken(first)
      and frame_log.is_in_film(log, first)
      and log[first].count == kept.press.number
  }

  press = kept.press
  if press.rewinds_seen != frame_log.rewind_count(log) { return :refuse(:rewound) }
  if now - kept.at > max_press_age { return :refuse(:too_old) }

  pressed = min(kept.at, now)
  newest = frame_log.newest_frame_time(log)
  at = max(pressed, newest else pressed)
  count = frame_count(log)
  match press.button {
    :frame => {
      if 1 <= press.number <= count { return :taken(frame_log.film(log)[press.number - 1]) }
      if press.number != count + 1 { return :refuse(:out_of_turn) }
      if at > now { return :refuse(:clock_set_back) }
      :add(at)
    }
    :pause => {
      if newest is none { return :refuse(:out_of_turn) }
      if at > now { return :refuse(:clock_set_back) }
      if log.any(entry => overtakes(entry, who, press.number, pressed)) {
        return :refuse(:overtaken)
      }

      if not frame_log.is_rolling(log[..timeline.place_for(log, at)]) { return :on_a_break }
      :add(at)
    }
  }
}

// Whether the newest frame, if there is one, is no later than `at`.
pub spec fn is_after_newest_frame(log: [Entry], at: Moment) -> Bool {
  every position, entry in log {
    is_newest = entry.kind is :frame
      and every later in position + 1..log.size { log[later].kind is not :frame }
    not is_newest or entry.at <= at
  }
}

// Whether this is a frame from after a break that `who` called while frame `next` was on offer.
// Their own earlier frames aren't, though one that was slow to arrive may have a later time.
fn overtakes(entry: Entry, who: Author, next: Int, called: Moment) -> Bool {
  entry.kind is :frame and entry.at > called and not (entry.author == who and entry.count < next)
}

// What `who`'s phone is sent of this timeline, so that it can foresee those rulings.
pub fn standing_in(log: [Entry], who: Author) -> Standing {
  newest = log.find_last_where(entry => entry.kind is :frame) else 0
  Standing {
    made: frame_count(log),
    rewinds: frame_log.rewind_count(log),
    timings: pace.timings_of(log),
    newest_frame: frame_log.newest_frame_time(log),
    newest_by_others: log.last_where(entry => entry.kind is :frame and entry.author != who)?.at,
    breaks: log[newest..].filter(entry => entry.kind is :pause).map(entry => entry.at),
  }
}
