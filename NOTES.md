# Notes
A *press* is a tap or a break. A *limit* is one of the numbered list in README.md.

## Rules that always hold
Who may do what:
- A visitor, or someone who has joined and is waiting to be let in, sees nothing of any shot, and
  can't change one.
- The crew see every shot and its log. They log frames, call breaks and mark waits as breaks.
- A director does all that the crew do. Only a director rewinds, plans a shot, changes its target,
  frame rate or cutoff, chooses the shot on set, or loads the sample shoot.
- Only a director lets people in, gives roles, or sees email addresses.
- A menu item does what it said when the menu was opened. If someone is already as it asks, they
  stay so.

The log:
- The film's frames are numbered from 1, with no gap and no number used twice.
- Nothing in a log is ever changed or removed. Only a rewind takes a frame out of the film. It
  returns the count to the last good frame, and abandons just the frames after it, which stay struck
  through.
- Nobody logs under someone else's account. The sample shoot's past is the work of made-up people.
- Two people who log the same frame number make one frame, and the second is told who was first. So
  do two who tap for one photo within five seconds, whichever numbers their phones send, unless a
  tap was kept or stalled (limit 3).

The big button:
- A double tap is one tap, whatever the signal.
- A hold that's over never costs a frame. Waking or opening a phone never makes it refuse a tap
  because of an old frame that it has heard of (but see limit 4).
- On a phone 360 to 430 wide, calling a break, going out of touch and coming back never move the
  button onto where "Call a break" was. It gets shorter when the summary needs room, and its bottom
  edge stays still.

Kept and stalled presses:
- A press that's answered promptly has the server's time, whatever the phone's clock says. One
  that's held up for over five seconds is judged as a kept one, whichever try arrives first. A kept
  press is marked as sent late and dated when it was pressed (but see limit 5), though never in the
  future or before the frame before it, whatever a phone sends.
- Every kept tap makes exactly one frame, or whoever tapped is told that it made none, however often
  it's resent or the page is reloaded (but see limit 2).
- None is logged that missed a rewind, is for a shot that has left the set, or is over 24 hours old.
- They're sent in order, and only under the account that tapped them. A rewind never overtakes a
  press that was made before it on that phone.
- Once they've arrived, and if nobody else did anything meanwhile, the count and the pace are what
  they'd have been with a signal, apart from the time that sending takes (but see limit 6).

Marks:
- Only a frame that took two minutes or more is marked, abandoned or not, and only while its shot is
  on set. It's marked once, in the name of whoever was first, and that's never undone.
- The pace is then what it would have been if that break had been called. A mark never changes the
  count, starts or ends a break, holds a button, or causes a tap to be turned down.

The summary:
- Abandoned frames add nothing to the film, and the time that they took still counts toward the
  pace. A break, called or marked, is left out (but see limit 7).
- When the crew is behind, the cut that they're told is enough at that moment to finish by the
  cutoff at their pace, and is no more than that takes. So a crew that then loses seconds may be
  asked for more.
- A phone that's out of touch gives the figures and the cut that the server would, if its taps had
  been logged.

## Other rules that a user would notice
The pace:
- It's the mean time of the last 20 frames that have one, and there's no forecast until one does. A
  frame's time runs from the frame before it, so it includes resetting the set after a rewind. The
  first frame after a break has none.
- A frame within five seconds of the last is taken for catching up. If the oldest of the 20 is one,
  the pace is no quicker than the mean all the way back to the wait before that run of taps.
- The likely finish holds still while the crew keep their pace, and slips once a frame is overdue.
- A break lasts until the next frame that's tapped after it. Late frames from before it don't end
  it, and are listed before it. During one, and for a shot that's set aside, the forecast is for
  starting again now.

Holds and refusals:
- For five seconds from a frame's time in the log, everyone else's button shows its number and who
  logged it, however often the screen is left, opened or woken, and with or without a signal. A
  break or a rewind doesn't end them, but they belong to one shot.
- A screen keeps its old number for two seconds after it hears of someone else's rewind or a change
  of shot, however late. If it has stayed in view, it does so for someone else's frame too.
  Otherwise one that's opened or woken offers the next number as soon as it has the log.
- A tap from a screen that missed a rewind is refused.
- A tap for an older number than the newest frame is told whose that frame is, that the tap wasn't
  logged, and which frame is next. One for the newest is told only who got there first.

With no signal:
- A press is also kept if others are waiting. So is one on a phone that has just been opened or
  woken, or whose clock was changed, until the server has given it the time within two seconds of
  asking.
- A kept tap makes no frame if its number is in the film or would leave a gap, and the later ones
  carry on. A kept press is refused if the server's clock has been set back to before the newest
  frame.
- A kept break is dropped if the log has a later frame, unless its caller had already tapped that
  frame, and then it starts there (but see limit 6). If the crew were already on a break, it adds
  nothing and counts as logged.
- A kept press goes by the shot that's on set when it arrives, even one that left and came back. One
  that has been refused stays refused. A change of shot doesn't wait for kept taps (limit 9).
- If all that was kept is logged, the notice is brief. Otherwise there's one that stays until it's
  dismissed, even after a reload. A tap that had arrived, and whose reply was lost, counts as
  logged.
- A phone is out of touch while it has presses waiting, once its queries fail, or after 15 seconds
  in view with nothing from the server. At 390 by 844, that shows without scrolling. It can leave
  the shot on set and come back (but see limit 12).

Rewinds:
- A rewind can't be undone. It also abandons frames that were logged while the director was
  choosing, but is refused if their screen missed another rewind.
- It waits for its phone's presses, from any tab, and follows if they're all answered within 30
  seconds of confirming. Otherwise the question stays open and says that it wasn't made. During the
  wait the frame can't be changed, and Cancel works at once.
- A rewind that's given up during the wait is never made later, and the taps stay kept (but once
  it's sent, see limit 11). If the question goes, as at a change of shot, a notice says that the
  rewind wasn't made. A reload just drops it.

Marks:
- The two minutes are exact, so a frame just short of them isn't offered, though it reads "2 min 0
  s".
- The question stays open through a rewind, a change of shot or someone else's mark. Agreeing to a
  wait that's already marked gives no error, even once its shot has left the set.
- With no signal, a mark shows as waiting and is tried for 30 seconds. It isn't kept after that, and
  a notice that stays until it's dismissed says so.

Shots and people:
- One shot is on set at a time, and only that one can be logged or rewound. A new shot or a sample
  goes on set at once. One that's put back on set starts on a break (but see limit 7). Shots are
  never deleted.
- A new cutoff has to be in the future. A shot has 1 to 10,000 frames, at 1 to 60 a second. Frames
  can still be logged past the target and after the cutoff.
- Times are shown in each phone's time zone. The summary adds the date to one on another day, and
  the year to one in another year.
- The page is always light, even on a phone in dark mode.
- People choose their own names, which needn't be unique. A new name shows on their earlier frames.
