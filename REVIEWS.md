# Reviews
Bugs 1, 2, 5, 7 and 8 have been fixed since. Bugs 3, 4, 6 and 9 are still open.

## 2027-01-08, at 04f1e07
I tried scenes, and the built server with Chromium as a 390 by 844 touch screen, through a relay that stalls or drops its connections. Nothing was tried on a real phone.

These showed no bug: calls by a visitor, someone waiting and the crew; extreme numbers and dates in kept presses and marks; 40 races of three taps and two marks; a kill and restart; inviting an address that's in use; odd names, also in the frame sheet; editing a plan whose cutoff is in a repeated hour or in 9999; the whole log at 10,000 frames; and a mark whose reply is lost or whose page is reloaded. I couldn't repeat the stray frame that the last closing note reported after a double press on "Shorten it" or the rewind's Cancel, by touch or by mouse.

### Bugs, worst first
Unless one says otherwise, a shot of 24 frames is on set, and Ann has logged frames 1 to 5 a minute apart, from 9:00 to 9:04.

**1. With a good signal, a double tap logs two frames.**
- Input: Ann taps the big button twice, 200 ms apart. In a scene that's `tap_button`, `wait(200ms)`, `tap_button`.
- Right: one frame. The ticket on keeping taps says "A double press is still one tap", and with no signal the same double tap does make one.
- Seen: frames 6 and 7, with no warning. The count is then one ahead of the camera, the pace has a frame of 0 s, and only a director's rewind removes it. In Chromium it happened with gaps of about 120 to 480 ms by touch, with a mouse's double click, and with up to 200 ms of added latency. The existing test, which uses `double_click`, doesn't catch it.

**2. A kept tap can be dated when the signal returns, and take the later ones with it.**
- Input: the light goes at 9:30. Ann's connection stalls as she taps at 9:05, and that request arrives at 9:25, when her signal returns. In a scene that's `:late_request(20m)` for `presses/send`, and then `:offline`. She taps at 9:06 and 9:07, and calls a break at 9:07:30. Her phone shows all of them as waiting. Nobody else does anything.
- Right: frames at 9:05, 9:06 and 9:07, and a pace of 60 s, as her phone showed. NOTES.md says that a kept tap is dated when it was tapped, and that the pace is what it would have been with a signal. It allows for "the time that sending takes", but here that's the whole outage.
- Seen: all three frames and the break are at 9:25. The frames took 21 min, 0 s and 0 s, and frame 6 isn't marked as sent late. The pace jumps to 3 min 34 s, and the cut from 11 frames to 15. On the built server, a stall of two minutes turned a pace of 10 s and "You'll finish in daylight" into 25 s and a cut of 7 frames.

**3. Time spent on another shot can count toward the pace of one that's put back on set.**
- Input: the light goes at 10:30. The director calls a break at 9:04:05. Ann loses her signal, and taps at 9:10, 9:11 and 9:12. The director starts another shot at 9:13, and puts the first back at 9:45. Ann's signal returns at 9:45:10, and she logs frame 9 at 9:46.
- Right: frame 9 has no time, since NOTES.md says that a shot that's put back starts on a break, which late frames from before it don't end. With a signal, the same day gives a pace of 60 s and 28 min to spare.
- Seen: frame 9 took 34 min, the pace is 5 min 43 s, and the summary says "Make the action 0.67 s shorter". Marking that wait is a way around it.

**4. A press meant for "Shorten it" can log a frame.**
- Input: Ann logs frame 6 at 9:20 after a forgotten break, and the light goes at 9:45. The director opens "Shorten to 1 s". Ann marks frame 6, which puts the crew back in time. The director's finger lands where "Shorten it" was, 200 to 400 ms later.
- Right: no frame, since nobody took one. The button already holds for a finger that's on its way when someone else's frame, rewind or change of shot arrives.
- Seen: the question closes by itself, and the press logs frame 7 as the director's. The only notice is that the page changed before they could answer.

### For the owner to decide
These are named in README.md or NOTES.md, or may be meant, but could hurt a crew. I saw each.
- **A break that "was logged" can be lost.** Bo's signal goes, and the director calls a break at 9:04:20. Ann keeps taps at 9:06, 9:07 and 9:08, and Bo keeps a break at 9:08:30. His arrives first, and he's told "1 break was logged", but it adds nothing. Her taps then end the earlier break, so frame 9 at 9:21 takes 13 min, and the pace goes from 60 s to 2 min 43 s.
- **A rewind with no signal takes the director's button away for 30 seconds.** Cancel does nothing in that time, and the dialog covers the button. If the request was only stalled, the rewind is still made when the signal returns, even after Cancel has closed the dialog. A notice says that it was saved.
- **A phone's clock that's changed while taps wait makes the forecast too hopeful, with no warning.** Ten minutes forward gave three kept frames 0 s each, and a pace of 10 s became 6 s.
- **Two people who take turns with no signal lose half their frames.** Four photos made two frames. Bo is told only that Ann got there first, which sounds as if all is well.
- **A long wait can stop being offered while it still counts.** After 18 more frames and two breaks, a wait of 16 min had left the 20 lines, and the pace still read 1 min 45 s in place of 60 s.

## 2027-01-08, second review, at 2bc52bd
The code is as it was for the review above, so its bugs still stand. I looked where it didn't: one phone's presses that overlap, leaving the shot's screen, the director's forms, accounts, and the server's disk. I used scenes, and the built server with Chromium as a touch screen, through a relay that delays, resets or silently drops its traffic. Nothing was tried on a real phone.

These showed no bug: a double tap on "Rewind to here", "Put it back on set", "Save" or "Start the shot"; a cancelled change of plan; two directors changing one plan, or demoting each other at once; "Start the shot" with a lost reply; a target typed as "1,200" or "1e3"; a session that ends while taps wait; a second tab that changes account; a signal that goes just after a reply; a full or failing disk, and a power cut, while taps are sent; a disabled invitation; a restart after the first director is demoted; tapping over plain http; sorting and searching the whole log; and opening the data of the first release (c85399d) with its page still open.

### Bugs, worst first
In each, a shot of 24 frames is on set unless it says otherwise, and Ann has logged frames 1 to 5 a minute apart, from 9:00 to 9:04.

**5. A director's rewind overtakes their own kept taps, and those frames never reach the log.**
- Input: the shot has 40 frames, and the light goes at 10:00. The director's signal goes, and they tap ten times, from 9:05 to 9:14. At 9:15 they rewind to frame 4, and the dialog says "Frames 5 to 15 will be struck through". The signal returns 5 s later. They log the new frame 5 at 9:16. Nobody else does anything.
- Right: frames 5 to 15 struck through, a pace of 64 s and 6 min to spare, which the same day gives with a signal. SPEC.md keeps abandoned frames in the log, and NOTES.md promises the pace that a signal would have given if nobody else did anything. The taps came before the rewind on the same phone, so they didn't miss it.
- Seen: only frame 5 is struck through, and a notice says that 10 taps weren't logged. The pace is 3 min 12 s, and the summary asks for a cut of 22 frames. In Chromium it also happened when the signal came back just before the press. With taps 6 to 8 waiting, a rewind to frame 7 is refused with "Choose a frame from 0 to 4.", above "Frame 8 will be struck through".

**6. On a slow signal, a break that's called just after a tap is dropped.**
- Input: the light goes at 9:45. Ann taps for frame 6 at 9:05, and calls a break a second later, before the tap has its answer. In a scene that's `:late_request(3s)`, the tap, a second's wait, `:offline`, the break, and `:ok` after 10 s. She logs frame 7 at 9:20.
- Right: the break starts at frame 6, and the pace stays 60 s, with 7 min to spare. NOTES.md says that a kept break isn't dropped for a frame that its caller had already tapped. It works if she waits 2.5 s.
- Seen: her button says "On a break until this frame", and then she's told "1 break (before frame 6) wasn't logged, because the log has a later frame". Unless she calls it again, the pace becomes 3 min 24 s, with a cut of 10 frames. In Chromium a steady delay of 1.5 s each way was enough, with no outage, for gaps of 0.7 s and 1.2 s.

**7. The big button slides under a finger that's on "Call a break", and logs a frame.**
- Input: in Chromium at 390 by 844, Ann's connection has just died with no sign. She presses the middle of "Call a break". No break shows, so she presses the same spot 2.2 s later.
- Right: one break and no frame, since nobody took one.
- Seen: "Out of touch since…" appears as the break is kept, and pushes the buttons down by 51 pixels. Her second press lands on the big button, and frame 6 is logged when the signal returns. Only a director's rewind removes it.

**8. With no signal, coming back to the shot's screen holds the button for an old frame, and a real one is lost.**
- Input: Bo logs frame 6 at 9:05, and Ann's signal goes a second later. She taps for frame 7 at 9:06. Just before 9:07 she opens her account, goes back to "On set", and after 2 s taps for her next photo.
- Right: the button offers frame 8, and the count becomes 8. NOTES.md says that the five seconds run from the frame's time in the log, and that opening a phone never makes it refuse a tap because of an old frame.
- Seen: the button reads "Frame 6 Bo has logged frame 6", two minutes after that frame. The count becomes 7, and she's told only that Bo got there first with frame 6. Chromium did the same after a visit to "Whole log".

**9. If the connection dies with no sign, a stray tap on a link takes the button away for half a minute.**
- Input: in Chromium, the relay keeps Ann's connections open and drops all that they carry. After 20 s she taps "Whole log". Once the screen has changed, she taps "Back to the set".
- Right: the shot's screen at once, as when the browser is offline or its connections are reset. NOTES.md says that with no signal a phone can leave the shot on set and come back.
- Seen: nothing happens for 29 s, and then "The server can't be reached" replaces the button by itself. "Back to the set" then seems to do nothing for 27 s, and no frame can be tapped meanwhile. Coming back from "Shots" took 30 s, and from her account 27 s.

**Bug 2, above, also happens to a break.** Ann calls one at 9:04:30, with `:late_request(13m)` and then `:offline`, and taps at 9:15 and 9:16. She's told "2 taps and 1 break were logged", but the break is at 9:17:30, after both frames. Frame 6 took 11 min, and "26 min to spare" became a cut of 2 frames.

### For the owner to decide
These are named in README.md or NOTES.md, or may be meant, but could hurt a crew. I saw each.
- **The frame sheet's photo numbers go wrong after taps that missed a rewind.** Ann keeps taps for photos 6 to 8, and the director rewinds to frame 3. Her retake of frame 4 is the camera's ninth photo, but the sheet gives photo 6 as "In the film", and that's a spoiled one. Nothing in the sheet warns the editor.
- **"That's a wrap" can be said of frames that are then lost.** With no signal, Ann's last three taps give "You have every frame. The tide can have the set." If the director starts the next shot before her signal returns, they're refused, and putting the shot back doesn't recover them.
- **On a slow signal, quick taps are dropped with no notice.** The button takes no tap until the last is answered or kept. Three taps a second apart made two frames when the first answer took 1.5 s. They make three with a good signal.
- **A phone that wakes with no signal offers an old number, with no warning at first.** Bo logged frame 6 while Ann's was in her pocket. A minute later it offered frame 6, and didn't yet say that it was out of touch. Her tap for photo 7 made no frame, and she was told only that Bo got there first.
- **A server on a local network can't add crew without a mail relay.** README.md offers SMTP=log, but with that and STET_BEHIND_PROXY=none and HOSTS set, an invitation is refused, and the log says that nobody can join. Accounts that were made beforehand work.
- **On a phone with no signal, a notice covers "On set" and "Shots"** on the error page, until it's dismissed. "Back to the set" still works.
