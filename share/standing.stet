// Where a shot's log has got to, for one of the crew. It's enough for their phone to work out what
// the server will make of the presses that it has kept.
import ./press { KeptPress, max_press_age }
import ./timings { Timings }

pub data Standing {
  made: Size,
  rewinds: Size,
  timings: Timings,
  newest_frame: Moment?,
  newest_by_others: Moment?,
  breaks: List<Moment>,  // those that no frame has ended yet, in order
}

// When work on the next frame began, or none before the first frame and on a break.
pub fn Standing.rolling_since(self) -> Moment? {
  if @breaks.is_empty() { @newest_frame } else { none }
}

// Returns the time that the press's entry will have, or none if it adds nothing to the log.
pub fn Standing.add(edit self, kept: KeptPress, now: Moment) -> Moment? {
  press = kept.press
  pressed = min(kept.at, now)
  at = max(pressed, @newest_frame else pressed)
  if press.rewinds_seen != @rewinds or now - kept.at > max_press_age or at > now { return none }

  is_on_a_break = @breaks.any(called => called <= at)
  match press.button {
    :frame => {
      if press.number != @made + 1 { return none }
      @made += 1
      if @newest_frame is some(previous) and not is_on_a_break { @timings.add(at - previous) }
      @newest_frame = at
      @breaks.retain(called => called > at)
    }
    :pause => {
      rival = if press.number > @made { @newest_by_others } else { @newest_frame }
      if @newest_frame is none or is_on_a_break or (rival else pressed) > pressed { return none }
      @breaks.insert(0, at)
    }
  }

  at
}
