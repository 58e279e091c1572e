# Notes

## Open questions
- **How does an abandoned frame's time count toward the pace?** We count it like any other frame's,
  so a rewind adds frames to shoot and leaves the pace as it was. The other reading charges that
  time to the frames that were kept, which would forecast another kicked tripod every few minutes.
- **Should lunch count toward the pace?** The brief doesn't say. All time counts, unless someone
  calls a break. The first frame after a break then has no time, whether or not it's kept.
- **May the crew undo a mistaken tap?** We say no, since that's a rewind by another name.
- **Should a phone keep taps while it has no signal?** It doesn't, so the crew tap those frames in
  afterward, and taps under five seconds apart are taken for catching up. If they tap more slowly,
  or missed the first frames of a shot or those just after a break, the pace is too quick for up to
  20 frames, and can say that they'll make it when they won't. Taps that were kept with their own
  times would mend that, but would have to trust each phone's clock.
- **Should the button ask before a frame that comes very soon after someone else's?** It only holds
  for two seconds, on a screen that was already open. A later tap for the same photo, or one on a
  screen that has just been opened, logs the next number, and only a rewind removes it. A phone that
  wakes holds too, even for an old frame, so a tap in its first two seconds has to be made again.
- **Should names be unique?** They aren't, so Ann can call herself Bo, and the log and "got there
  first" then blame Bo, even for her earlier frames. A director could be the one to change names.
- **Should the cut have a margin?** It's exact, so a crew that takes it and then loses a few seconds
  may be asked to cut another frame. A margin would give up film that might have fitted.
- **Should there be just one director?** There can be several, and any can demote the others. If two
  change one person at once, a menu's "Make crew" can turn into "Make director" as it's pressed,
  and nothing asks first.

## Rules that always hold
Who may do what:
- A visitor, or someone who has joined and is waiting to be let in, sees nothing of any shot, and
  can't change one.
- The crew see every shot and its log. They log frames and call breaks.
- A director does all that the crew do. Only a director rewinds, plans a shot, changes its target,
  frame rate or cutoff, chooses the shot on set, or loads the sample shoot.
- Only a director lets people in, gives roles, or sees email addresses.

The log:
- Two people who log the same frame number make one frame, and the second is told who was first.
- The film's frames are numbered from 1, with no gap and no number used twice.
- A rewind returns the count to the last good frame, and abandons just the frames after it.
- Nothing in a log is ever changed or removed. Abandoned frames stay there, struck through.
- Nobody logs under someone else's account, or at a time of their own choosing. The sample shoot's
  past is the work of made-up people.

The summary:
- Abandoned frames add nothing to the film, and the time that they took still counts toward the pace.
- When the crew is behind, the cut that they're told is enough at that moment to finish by the
  cutoff at their pace, and is no more than that takes.

## Other rules that a user would notice
- The pace is the mean time of the last 20 frames that have one. A frame's time runs from the frame
  before it, so it includes resetting the set after a rewind. There's no forecast until one has a time.
- A tap within five seconds of the last is taken for catching up. If the oldest of the 20 is one, the
  pace is no quicker than the mean all the way back to the wait before that run of taps.
- The likely finish holds still while the crew keep their pace, and slips once a frame is overdue.
- A break lasts until the next frame. During one, and for a shot that's set aside, the forecast is
  for starting again now.
- For two seconds after an open screen hears of someone else's frame, rewind or change of shot, the
  button keeps its old number, so a tap that was meant for that frame is refused with the reason.
- A tap or a rewind from a screen that missed a rewind is refused.
- A rewind can't be undone. It also abandons frames that were logged while the director was choosing.
- One shot is on set at a time, and only that one can be logged or rewound. A new shot or a sample
  goes on set at once. One that's put back on set starts on a break. Shots are never deleted.
- Frames can still be logged past the target and after the cutoff.
- A new cutoff has to be in the future. A shot has 1 to 10,000 frames, at 1 to 60 a second.
- Times come from the server's clock, and are shown in each phone's time zone. The summary adds the
  date to one on another day, and the year to one in another year.
- The page is always light, even on a phone in dark mode.
- People choose their own names, which needn't be unique. A new name shows on their earlier frames.
