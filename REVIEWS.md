# Reviews

## 2027-01-08, at 04f1e07
I tried scenes, and the built server with Chromium as a 390 by 844 touch screen, through a relay that stalls or drops its connections. Nothing was tried on a real phone.

These showed no bug: calls by a visitor, someone waiting and the crew; extreme numbers and dates in kept presses and marks; 40 races of three taps and two marks; a kill and restart; inviting an address that's in use; odd names, also in the frame sheet; editing a plan whose cutoff is in a repeated hour or in 9999; the whole log at 10,000 frames; and a mark whose reply is lost or whose page is reloaded. I couldn't repeat the stray frame that the last closing note reported after a double press on "Shorten it" or the rewind's Cancel, by touch or by mouse.

### Bugs, worst first
Unless one says otherwise, a shot of 24 frames is on set, and Ann has logged frames 1 to 5 a minute apart, from 9:00 to 9:04.

**1. With a good signal, a double tap logs two frames.**
- Input: Ann taps the big button twice, 200 ms apart. In a scene that's `tap_button`, `wait(200ms)`, `tap_button`.
- Right: one frame. The ticket on keeping taps says "A double press is still one tap", and with no signal the same double tap does make one.
- Seen: frames 6 and 7, with no warning. The count is then one ahead of the camera, the pace has a frame of 0 s, and only a director's rewind removes it. In Chromium it happened with gaps of about 120 to 480 ms by touch, with a mouse's double click, and with up to 200 ms of added latency. The existing test, which uses `double_click`, doesn't catch it.

**2. A kept tap can be dated when the signal returns, and take the later ones with it.**
- Input: the light goes at 9:30. Ann's connection stalls as she taps at 9:05, and that request arrives at 9:25, when her signal returns. In a scene that's `:late_request(20m)` for `presses/send`, and then `:offline`. She taps at 9:06 and 9:07, and calls a break at 9:07:30. Her phone shows all of them as waiting. Nobody else does anything.
- Right: frames at 9:05, 9:06 and 9:07, and a pace of 60 s, as her phone showed. NOTES.md says that a kept tap is dated when it was tapped, and that the pace is what it would have been with a signal. It allows for "the time that sending takes", but here that's the whole outage.
- Seen: all three frames and the break are at 9:25. The frames took 21 min, 0 s and 0 s, and frame 6 isn't marked as sent late. The pace jumps to 3 min 34 s, and the cut from 11 frames to 15. On the built server, a stall of two minutes turned a pace of 10 s and "You'll finish in daylight" into 25 s and a cut of 7 frames.

**3. Time spent on another shot can count toward the pace of one that's put back on set.**
- Input: the light goes at 10:30. The director calls a break at 9:04:05. Ann loses her signal, and taps at 9:10, 9:11 and 9:12. The director starts another shot at 9:13, and puts the first back at 9:45. Ann's signal returns at 9:45:10, and she logs frame 9 at 9:46.
- Right: frame 9 has no time, since NOTES.md says that a shot that's put back starts on a break, which late frames from before it don't end. With a signal, the same day gives a pace of 60 s and 28 min to spare.
- Seen: frame 9 took 34 min, the pace is 5 min 43 s, and the summary says "Make the action 0.67 s shorter". Marking that wait is a way around it.

**4. A press meant for "Shorten it" can log a frame.**
- Input: Ann logs frame 6 at 9:20 after a forgotten break, and the light goes at 9:45. The director opens "Shorten to 1 s". Ann marks frame 6, which puts the crew back in time. The director's finger lands where "Shorten it" was, 200 to 400 ms later.
- Right: no frame, since nobody took one. The button already holds for a finger that's on its way when someone else's frame, rewind or change of shot arrives.
- Seen: the question closes by itself, and the press logs frame 7 as the director's. The only notice is that the page changed before they could answer.

### For the owner to decide
These are named in README.md or NOTES.md, or may be meant, but could hurt a crew. I saw each.
- **A break that "was logged" can be lost.** Bo's signal goes, and the director calls a break at 9:04:20. Ann keeps taps at 9:06, 9:07 and 9:08, and Bo keeps a break at 9:08:30. His arrives first, and he's told "1 break was logged", but it adds nothing. Her taps then end the earlier break, so frame 9 at 9:21 takes 13 min, and the pace goes from 60 s to 2 min 43 s.
- **A rewind with no signal takes the director's button away for 30 seconds.** Cancel does nothing in that time, and the dialog covers the button. If the request was only stalled, the rewind is still made when the signal returns, even after Cancel has closed the dialog. A notice says that it was saved.
- **A phone's clock that's changed while taps wait makes the forecast too hopeful, with no warning.** Ten minutes forward gave three kept frames 0 s each, and a pace of 10 s became 6 s.
- **Two people who take turns with no signal lose half their frames.** Four photos made two frames. Bo is told only that Ann got there first, which sounds as if all is well.
- **A long wait can stop being offered while it still counts.** After 18 more frames and two breaks, a wait of 16 min had left the 20 lines, and the pace still read 1 min 45 s in place of 60 s.
