# Notes

## Open questions
- **Should a rewind or a change of shot end a frame's five seconds?** We say that a rewind doesn't, or
  a second tap for the spoiled photo would be logged as its retake. They belong to one shot's log,
  though, so after a change of shot only the button's two seconds stop a second tap.
- **Should a late tap for the newest frame be told that it wasn't logged?** Only a tap for an older
  number is. One for the newest is told just who got there first, however old that frame is. That's
  right for a slow tap for the same photo, but a phone that's one frame behind can lose a new one.

## Rules that always hold
Who may do what:
- A visitor, or someone who has joined and is waiting to be let in, sees nothing of any shot, and
  can't change one.
- The crew see every shot and its log. They log frames and call breaks.
- A director does all that the crew do. Only a director rewinds, plans a shot, changes its target,
  frame rate or cutoff, chooses the shot on set, or loads the sample shoot.
- Only a director lets people in, gives roles, or sees email addresses.
- A menu item does what it said when the menu was opened.

The log:
- Two people who log the same frame number make one frame, and the second is told who was first.
- So do two people who tap for one photo within five seconds, whichever numbers their phones send.
- Waking or opening a phone never makes it refuse a tap because of an old frame that it has heard of.
- The film's frames are numbered from 1, with no gap and no number used twice.
- A rewind returns the count to the last good frame, and abandons just the frames after it.
- Nothing in a log is ever changed or removed. Abandoned frames stay there, struck through.
- Nobody logs under someone else's account, or at a time of their own choosing. The sample shoot's
  past is the work of made-up people.

The summary:
- Abandoned frames add nothing to the film, and the time that they took still counts toward the pace.
- When the crew is behind, the cut that they're told is enough at that moment to finish by the
  cutoff at their pace, and is no more than that takes.

## Other rules that a user would notice
- The pace is the mean time of the last 20 frames that have one. A frame's time runs from the frame
  before it, so it includes resetting the set after a rewind. There's no forecast until one has a time.
- An abandoned frame counts toward the pace like any other. A called break is left out, so the first
  frame after one has no time.
- A frame within five seconds of the last is taken for catching up. If the oldest of the 20 is one,
  the pace is no quicker than the mean all the way back to the wait before that run of taps.
- The cut has no margin, so a crew that takes it and then loses a few seconds may be asked for more.
- The likely finish holds still while the crew keep their pace, and slips once a frame is overdue.
- A break lasts until the next frame. During one, and for a shot that's set aside, the forecast is
  for starting again now.
- For five seconds from a frame's time in the log, everyone else's button shows its number and who
  logged it, even on a screen that has just been opened or woken. A break doesn't end them.
- A screen that has stayed in view keeps its old number for two seconds after it hears of someone
  else's frame, however late. So does any that hears of someone else's rewind, or a change of shot.
  Otherwise a screen that's opened or woken offers the next number as soon as it has the log.
- A tap for an older number than the newest frame is told whose that frame is, that the tap wasn't
  logged, and which frame is next.
- The crew can't undo a tap. Only a director's rewind takes a frame out of the film.
- A tap or a rewind from a screen that missed a rewind is refused.
- A rewind can't be undone. It also abandons frames that were logged while the director was choosing.
- One shot is on set at a time, and only that one can be logged or rewound. A new shot or a sample
  goes on set at once. One that's put back on set starts on a break. Shots are never deleted.
- Frames can still be logged past the target and after the cutoff.
- A new cutoff has to be in the future. A shot has 1 to 10,000 frames, at 1 to 60 a second.
- Times come from the server's clock, and are shown in each phone's time zone. The summary adds the
  date to one on another day, and the year to one in another year.
- The page is always light, even on a phone in dark mode.
- If someone is already as a menu item asks, they stay so.
- People choose their own names, which needn't be unique. A new name shows on their earlier frames.
