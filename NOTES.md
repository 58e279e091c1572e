# Notes

## Open questions
- **How does an abandoned frame's time count toward the pace?** We count it like any other frame's,
  so a rewind adds frames to shoot and leaves the pace as it was. The other reading charges that
  time to the frames that were kept, which would forecast another kicked tripod every few minutes.
- **Should lunch count toward the pace?** The brief doesn't say. All time counts, unless someone
  calls a break. The first frame after a break then has no time, whether or not it's kept.
- **May the crew undo a mistaken tap?** We say no, since that's a rewind by another name.

## Rules that always hold
Who may do what:
- A visitor, or someone who has joined and is waiting to be let in, sees nothing of any shot, and
  can't change one.
- The crew see every shot and its log. They log frames and call breaks.
- A director does all that the crew do. Only a director rewinds, plans a shot, changes its target,
  frame rate or cutoff, chooses the shot on set, or loads the sample shoot.
- Only a director lets people in, gives roles, or sees email addresses.

The log:
- Two people who log the same frame number make one frame, and the second is told who was first.
- The film's frames are numbered from 1, with no gap and no number used twice.
- A rewind returns the count to the last good frame, and abandons just the frames after it.
- Nothing in a log is ever changed or removed. Abandoned frames stay there, struck through.
- Nobody logs in someone else's name, or at a time of their own choosing. The sample shoot's past is
  the work of made-up people.

The summary:
- Abandoned frames add nothing to the film, and the time that they took still counts toward the pace.
- When the crew is behind, the cut that they're told is enough to finish by the cutoff at their
  pace, and is no more than that takes.
