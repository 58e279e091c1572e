# Notes

## Rules that always hold
Who may do what:
- A visitor, or someone who has joined and is waiting to be let in, sees nothing of any shot, and
  can't change one.
- The crew see every shot and its log. They log frames, call breaks and mark waits as breaks.
- A director does all that the crew do. Only a director rewinds, plans a shot, changes its target,
  frame rate or cutoff, chooses the shot on set, or loads the sample shoot.
- Only a director lets people in, gives roles, or sees email addresses.
- A menu item does what it said when the menu was opened.

The log:
- Two people who log the same frame number make one frame, and the second is told who was first.
- So do two people who tap for one photo within five seconds, whichever numbers their phones send,
  unless a tap was kept or stalled. Such a tap is matched by its number alone.
- A double tap is one tap, whatever the signal, and a hold that's over never costs a frame.
- Waking or opening a phone never makes it refuse a tap because of an old frame that it has heard of.
- On a phone 360 to 430 wide, calling a break, going out of touch and coming back never move the big
  button onto where "Call a break" was.
- The film's frames are numbered from 1, with no gap and no number used twice.
- A rewind returns the count to the last good frame, and abandons just the frames after it.
- Nothing in a log is ever changed or removed. Abandoned frames stay there, struck through.
- Nobody logs under someone else's account. The sample shoot's past is the work of made-up people.
- Entries get the server's time, apart from kept or stalled presses, which are marked as sent late.

Kept taps and breaks:
- Every kept tap makes exactly one frame, or whoever tapped is told that it made none, however often
  it's resent or the page is reloaded.
- They're sent in order, and only under the account that tapped them.
- Once they've arrived, and if nobody else did anything meanwhile, the count and the pace are what
  they'd have been with a signal, apart from the time that sending takes.
- A stalled request never dates a press more than five seconds late.
- A late frame is never dated in the future, or before the frame before it, whatever a phone sends.
- A rewind never overtakes a tap or a break that was made before it on that phone.
- Nothing is logged that missed a rewind, is for a shot that has left the set, or is over 24 hours old.

Waits that are marked as breaks:
- Once a wait is marked, the pace is what it would have been if that break had been called.
- Marking never changes the count, and never starts or ends a break.
- Marking holds nobody's button, and never causes a tap to be turned down.
- A wait is marked once, in the name of whoever was first, and that's never undone.
- Only a frame that took two minutes or more is marked, and only while its shot is on set.

The summary:
- Abandoned frames add nothing to the film, and the time that they took still counts toward the pace.
  A break, called or marked, is left out.
- When the crew is behind, the cut that they're told is enough at that moment to finish by the
  cutoff at their pace, and is no more than that takes.
- A phone that's out of touch gives the figures and the cut that the server would, if its taps had
  been logged.

## Other rules that a user would notice
- The pace is the mean time of the last 20 frames that have one. A frame's time runs from the frame
  before it, so it includes resetting the set after a rewind. There's no forecast until one has a time.
- An abandoned frame counts toward the pace like any other. A called break is left out, so the first
  frame after one has no time. Nor has a frame whose wait is marked as a break.
- An abandoned frame's wait can be marked too, even if the rewind came while the question was open.
- The two minutes are exact, so a frame just short of them isn't offered, though it reads "2 min 0 s".
- A mark adds no line to the log, and leaves the chart of the frames made as it was.
- The question about a wait stays open if someone else marks it, or if the director changes shots.
  Agreeing to a wait that's already marked gives no error, even once its shot has left the set.
- A wait is offered only in the 20 lines under the button. Breaks and rewinds take lines too, so it
  can leave them a few frames before it leaves the pace.
- With no signal, a mark shows as waiting and is tried for 30 seconds. It isn't kept after that, and a
  notice that stays until it's dismissed says so.
- A frame within five seconds of the last is taken for catching up. If the oldest of the 20 is one,
  the pace is no quicker than the mean all the way back to the wait before that run of taps.
- The cut has no margin, so a crew that takes it and then loses a few seconds may be asked for more.
- The likely finish holds still while the crew keep their pace, and slips once a frame is overdue.
- A break lasts until the next frame that's tapped after it. Late frames from before it don't end it,
  and are listed before it. During one, and for a shot that's set aside, the forecast is for starting
  again now.
- For five seconds from a frame's time in the log, everyone else's button shows its number and who
  logged it, however often the screen is left, opened or woken, and with or without a signal. A break
  or a rewind doesn't end them. They belong to one shot, so after a change of shot only the two
  seconds below apply.
- A screen that has stayed in view keeps its old number for two seconds after it hears of someone
  else's frame, however late. So does any that hears of someone else's rewind, or a change of shot.
  Otherwise a screen that's opened or woken offers the next number as soon as it has the log.
- A tap for an older number than the newest frame is told whose that frame is, that the tap wasn't
  logged, and which frame is next. One for the newest is told only who got there first.
- The button takes no press while its last tap is neither answered nor kept, which is two seconds at
  most. So on a slow signal, whoever is catching up has to wait for each new number.
- A tap or a break that can't be sent, or has no answer after two seconds, is kept. So is any that's
  pressed while others are waiting. Rewinds, marks and changes of plan need a signal.
- A tap or a break that's held up for more than five seconds is judged and dated as a kept one,
  whichever try arrives first. One that's answered promptly has the server's time and the five
  seconds, whatever the phone's clock says.
- A phone that has just been opened or woken, or whose clock was changed, asks for the server's time
  before it sends a press. Until it has had that within two seconds of asking, its presses are kept.
- A kept tap is dated when it was tapped, within the limits above. One whose number is in the film
  makes no frame, and the later ones carry on. One that would leave a gap makes none either.
- A kept break starts when it was called. It's dropped if the log has a later frame. If the crew were
  already on a break by then, it adds nothing and counts as logged.
- A kept break isn't dropped for a frame that its caller had already tapped, which can have the later
  time if it was slow to arrive. The break then starts at that frame.
- A kept press goes by the shot that's on set when it arrives, even one that left and came back. One
  that has been refused stays refused.
- If the server's clock is set back to before the newest frame, a kept press is refused and told why.
- If all that was kept is logged, a brief notice says how many. Otherwise one notice says which
  weren't and why, and stays until it's dismissed, even after a reload. A tap that had arrived, and
  whose reply was lost, counts as logged.
- A phone is out of touch while it has presses waiting, once its queries fail, or after 15 seconds in
  view with nothing from the server. With no signal it can leave the shot on set and come back.
- What's kept stays on the phone through a sign-out, until that account signs in there again.
- The crew can't undo a tap. Only a director's rewind takes a frame out of the film.
- A tap or a rewind from a screen that missed a rewind is refused.
- A rewind waits for its phone's taps and breaks, from any tab. If they're all answered within 30
  seconds of confirming, it follows under the usual rules. Otherwise the question stays open and says
  that it wasn't made. During the wait the frame can't be changed, and Cancel works at once.
- A rewind that's given up is never made later, and the taps stay kept. If the question goes during
  the wait, as at a change of shot, a notice says that the rewind wasn't made. A reload just drops it.
- A change of shot doesn't wait for that phone's kept taps. They're refused, and whoever tapped is
  told why.
- A rewind can't be undone. It also abandons frames that were logged while the director was choosing.
- One shot is on set at a time, and only that one can be logged or rewound. A new shot or a sample
  goes on set at once. One that's put back on set starts on a break. Shots are never deleted.
- Frames can still be logged past the target and after the cutoff.
- A new cutoff has to be in the future. A shot has 1 to 10,000 frames, at 1 to 60 a second.
- Times come from the server's clock, and are shown in each phone's time zone. The summary adds the
  date to one on another day, and the year to one in another year.
- On a phone, the big button gets shorter when the summary needs more room, and its bottom edge stays
  still. At 390 by 844, being out of touch shows without scrolling.
- The page is always light, even on a phone in dark mode.
- If someone is already as a menu item asks, they stay so.
- People choose their own names, which needn't be unique. A new name shows on their earlier frames.
