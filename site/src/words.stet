// How figures are written. They're read at a glance, so none is more exact than it needs to be.
import locale

// Two decimals are enough that a single frame never reads as no film at all.
pub fn film_length(frames: Int, frame_rate: Int) -> Text {
  "{locale.number(F64(frames) / F64(frame_rate), max_decimals: 2)} s"
}

pub fn frames(count: Int) -> Text { count.with_noun("frame", "frames") }

pub fn frame_or_start(number: Int) -> Text {
  if number == 0 { "the start" } else { "frame {number}" }
}

pub fn span(length: Duration) -> Text {
  minutes = length / 1m
  if minutes < 1 { return "under a minute" }
  if minutes < 60 { return "{minutes} min" }
  if minutes % 60 == 0 { "{minutes / 60} h" } else { "{minutes / 60} h {minutes % 60} min" }
}

pub fn frame_time(length: Duration) -> Text {
  seconds = (length + 500ms) / 1s
  if seconds < 1 { return "under 1 s" }
  if seconds < 100 { "{seconds} s" } else { "{seconds / 60} min {seconds % 60} s" }
}

pub fn after_a_break(marked_by: Str) -> Text { "after a break, marked by {marked_by}" }

// A time on any other day has its date, so that tomorrow morning can't pass for today's. Nor can a
// mistyped year.
pub fn clock(at: Moment, now: Moment) -> Text {
  (day, today) = (locale.local_date(at), locale.local_date(now))
  if day == today { return locale.moment_time(at) }
  if day?.year != today?.year { return locale.date_time(at) }
  "{locale.moment_date(at, :month_and_day)}, {locale.moment_time(at)}"
}
