// What the director asks of a shot. A form shows the message that follows each `where`.
pub type Title = Text
  where not it.is_blank() and it.char_count() <= 80, "Name the shot, in up to 80 characters."

pub type FrameRate = Int where 1 <= it <= 60, "Choose from 1 to 60 frames a second."

// The limit is a frame every five seconds for 14 hours, so it only catches a slip of the thumb.
pub type FrameTarget = Int where 1 <= it <= 10_000, "Choose from 1 to 10,000 frames."

pub data Plan { title: Title, frame_rate: FrameRate = 12, target: FrameTarget, cutoff: Moment }
