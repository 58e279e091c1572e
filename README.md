# Frames Before Dusk

A shared frame log for an outdoor stop motion crew. Each person taps one huge button after taking a frame. Every phone shows the film made, the frames to go and the likely finish against the director's cutoff, and says how much shorter the action must be if they're behind. When the tripod is kicked, the director rewinds to the last good frame. NOTES.md has the rules, and any question that's still open.

## Starting it
    ADMIN_EMAIL=you@example.com ADMIN_PASSWORD=a-long-password stet run --watch

Open http://127.0.0.1:8081 and sign in with those details, as the director. Start a shot or load the sample shoot, and set your name under your account. The others create accounts, and you let them in on the People screen, or invite them from there. The server also starts with no settings, but then has no director. `stet run --watch` and the tests need Node 22.15 or later.

Joining, invitations and password resets need mail. With no mail settings, `stet run` prints each code and link that it would send. A built server doesn't, and refuses those with "This site can't send email yet." Give it a relay, as below, or set SMTP=log to have it print them.

One server is for one crew. It may have several directors, and any of them can demote or disable another.

## Logging frames
A press within half a second of your phone's last counted tap is the same tap, whatever the signal, and brings no notice. To catch up on several frames, tap about a second apart. On a slow signal, wait for each new number.

For five seconds after a frame is logged, a tap by anyone else is for that same frame. It logs nothing, and they're told who got there first. The page can't know which photo a tap was for, so a second tap for one photo that's five seconds late or more is a new frame, and only a rewind removes it.

## If you forgot to call a break
A long wait counts as one slow frame, and makes the forecast too gloomy for the next 20. To put it right, log the next frame as usual, find it in the log under the button, choose **That was a break**, and agree. Any of the crew can do that, for any frame there that took two minutes or more, even an abandoned one.

The frame then has no time, and its line says "after a break" and who marked it. Every screen's pace, likely finish and cut become what they'd have been if the break had been called. The count, the frame sheet and any break that's going on stay as they are, and the others can keep tapping.

- **It can't be undone,** so check the frame's number and time in the question.
- It needs a signal, and the shot has to be on set.
- Do it soon, since only the newest 20 lines offer it.
- If it was the only frame with a time, there's no forecast until another has one.

## With no signal
Carry on tapping. A tap or a break that can't be sent, or has no answer after two seconds, is kept on the phone. The button offers the next number, and the summary says since when it's been out of touch and goes on with that phone's taps. What's kept is sent by itself when the signal is back, and is logged at the time that it was tapped and marked "sent late". So is one whose request stalls on its way for more than five seconds. A notice then says how many were logged, and which weren't and why. Rewinds, changes of plan and "That was a break" need a signal.

A director's rewind waits for the taps and breaks on their own phone, so that those frames are in the log to be struck through. If they aren't through in 30 seconds, the rewind isn't made, and the question says so. Cancel ends the wait at once. Either way the taps stay kept.

What's kept survives a reload, a closed tab or a sign-out. It's sent only while the page is open in that browser, under the account that tapped it. Nothing is logged that missed a rewind, is for a shot that has left the set, or is over 24 hours old.

## Limits
1. **A stray tap is a frame.** That includes a second tap for one photo that's five seconds late, and a press meant for "Shorten it" just as that question closes by itself. The director can rewind it.
2. **The page doesn't open without a signal,** and clearing the browser's data loses what's kept. So leave it open.
3. **Kept taps are matched by number alone.** If two phones give different photos one number, they make one frame, and the second is told only who got there first. With no signal, have one person do the tapping.
4. **With no signal, a phone may offer an old number,** at first with no warning, after waking or after going Back to a shot's own address. Use "On set", and check the number with the crew.
5. **Changing a phone's clock while taps wait shifts their times,** which can make the forecast too hopeful. Leave it until they're sent. A clock that's just wrong does no harm.
6. **On a slow signal, quick presses can be lost.** The button ignores taps for up to two seconds while one is unanswered, and a break that's called in that time may be dropped, with a notice. Wait for each new number, and call the break again.
7. **Kept taps can make a break count as a slow frame.** If they arrive during an earlier break, they end it. That loses a later kept break that "was logged", or the break that a shot starts on when it's put back on set. Mark that wait as a break.
8. **A long wait is offered for marking only in the newest 20 lines,** so it may leave them while it still counts. Mark it soon.
9. **Kept taps are lost if the director changes shots first,** even after their phone has said "That's a wrap". Putting the shot back doesn't recover them, so first check that no phone has taps waiting.
10. **The frame sheet's photo numbers go wrong after taps that missed a rewind,** since the camera has those photos and the log doesn't. Tell the editor how many the notice gave.
11. **A rewind that has been sent can't be cancelled.** With no signal, its dialog covers the button for 30 seconds, and if the request only stalled, the rewind is made even after Cancel. Rewind with a good signal, or check the log afterwards.
12. **With no signal, other screens get in the way.** If the connection dies with no sign, following a link and coming back can each take half a minute, and no frame can be tapped meanwhile. So stay on the shot's screen. On the error page a notice covers "On set" and "Shots", but "Back to the set" works.
13. **SMTP=log doesn't work on a local network,** so nobody can join or be invited there without a mail relay. Make the accounts beforehand, with the server on one machine.
14. **A page that's still open from an older release** can log, but lacks the later fixes. Reload it.

## What's proved, and what's tested
**Proved of every change,** including any mutation that's added later (src/state.stet):
- Only a director rewinds, starts a shot, changes its plan or chooses the shot on set. No shot is deleted.
- Nothing in a log is ever changed or removed, and only the log of the shot on set is added to.
- Each frame takes the next number, a rewind only goes back, and a break leaves the count alone. So a log that's read from the store is whole and in order, as the proofs below need.
- Only the crew add to a log, under their own accounts. An entry has the server's time, unless it's a frame or a break that's marked as late, which is from the last 24 hours. The one exception is the made-up past of a sample shoot, which a director adds as it's created.
- A press's receipt, which says what became of it, is saved under its caller's account and is never changed or removed.
- Only the crew mark a wait as a break, under their own accounts and for the shot on set. A mark is never changed or removed.

**Proved of the server's rules for taps, breaks and rewinds** (src/shooting.stet). Each needs its shot to be on set. Kept and stalled taps and breaks have their own rules, below.
- A tap by one of the crew is accepted just when it's for the next frame, its phone has seen every rewind, and the newest frame isn't someone else's from the last five seconds. It adds one frame, with the number that was tapped.
- Two taps in a row for one number never make two frames. Whoever taps a number that someone else has in the film is told who got there first. This doesn't cover a double tap, whose second half may be for the next number.
- Two people's taps in a row for one shot never make two frames if they reach the server within five seconds, whichever numbers they send. The second is told who got there first.
- A tap for an older frame than the newest is told that it wasn't logged, and which frame is next.
- A director's rewind is accepted just when it's to an earlier frame or the start, from a screen that has seen every rewind. It saves the count that was chosen, and nothing else.
- Any of the crew can call a break. It adds nothing before the first frame, or during another break.

**Proved of the server's rules for kept taps and breaks** (src/presses.stet, src/late_entries.stet):
- Sending a press again changes nothing once it has a receipt, and it gets the answer on that receipt. A first try that was logged has one too.
- A kept tap with no receipt is logged just when its shot is on set, it's for the next frame, it has seen every rewind, it's no more than 24 hours old, and the server's clock isn't behind the newest frame. It adds one frame, with the number that was tapped. A press that isn't logged leaves every log alone.
- Whatever a phone sends, a frame that's marked "sent late" isn't dated in the future, or before the frame before it. Within those limits it has the time that the phone gave.
- If a first try adds a frame or a break, that's marked "sent late" just when it arrived more than five seconds after the time that its phone gave. It's never dated more than five seconds after that time, unless the frame before it is. That the phone gives the right time is only tested, and a page that's still open from an older release gives none.
- When a kept break is added or dropped, and the reason that's given for any refusal, are only tested.

**Proved of marking a wait as a break** (src/shooting.stet, src/marks.stet):
- Any of the crew can mark a frame just when it took two minutes or more and its shot is on set. That saves one mark in their name, and nothing else. Marking it again changes nothing, and gives no error.
- A mark leaves the frames, the rewinds and the count as they were, and neither starts nor ends a break.
- Marked frames lose their times, and every other frame keeps its own. With one mark, those are the times that calling the break would have given. With several, that comparison is only tested.
- That a mark stays on its frame as late entries arrive, and holds nobody's button, are only tested.

**Proved of the log and the summary that the server sends** (src/board.stet, src/log_lines.stet, src/timeline.stet):
- A shot's screen is sent its saved plan, whether it's on set, its next frame's number, the log's newest 20 lines, and a forecast that allows for the marks. For the five seconds after someone else's frame, it's also sent that frame's number, when they end and the time that's left. The whole log has every line.
- The log shows the saved frames and rewinds, in the order that they were saved. A marked frame's line says so, and has no time.
- The film has exactly one frame of each number up to its count. A frame is shown as abandoned just when a later rewind went back to before it (src/frame_log.stet).
- The pace is the mean of the last 20 frames that have a time, abandoned or not, and is at least a millisecond. If the oldest of them took under five seconds, it's the slower of that and the mean back to the nearest one that didn't. Making a rewind doesn't move it, and nor does a break (src/pace.stet).
- The frames still needed are the target less the count, or none once it's reached. The likely finish is when the last of them is due at that pace, and it's called in time just when that's by the cutoff (src/forecast.stet).
- When they're behind, the cut is enough, and one frame less wouldn't be. That's as of the moment of the forecast, so a director who waits to take it may be asked for more.

**Proved of someone who is waiting to be let in** (src/privacy.stet): every query and mutation about shots gives them the same refusal, whatever is saved. Those are listed by hand, and timing isn't covered.

**Proved of the page** (site/src/app.stet): no sum, index or division in its own code can fail, whatever is typed. That doesn't cover Stet's parts, or a count that goes up by one. The compiler also checks that the big button reads the phone's clock only to time a press. The page also uses that clock to tell how long the phone has slept.

**Where the proofs stop.** They trust Stet's store, and that sign-in gives each call its real caller and role. They're about calls that end, so they don't rule out a panic, which saves nothing. Times that run to many thousands of years are capped. The rules above also lean on these jobs, which are only tested:
- **Passing each tap and break to its rule,** and the answer back (src/presses.stet). So it isn't proved that every press that should be logged is.
- **Placing the breaks in a log that has late entries.** That decides which frames have a time, so the pace, the finish and the cut depend on it.
- **Giving the right person's name,** on a line of the log or in a refusal.
- **The rest of the page,** which drops a double tap, keeps and sends taps, holds a rewind back for them, carries the summary on with no signal, turns frames into seconds of film and words the summary.

**Checked as it runs,** and not proved:
- Only a director sets someone else's name.
- The sample's entries are made up and in order, each time it's loaded.
- The logs that another release saved are in order. If one isn't, the server doesn't start, and says why.

**Only tested,** by `stet test --thorough --scripts`.
- Accounts, roles and invitations, that a visitor sees no shot, and that the crew see no email addresses.
- That a director's plan is accepted and saved as given, the list of shots, the chart, and the break that a shot starts on when it's put back on set.
- That a steady crew's pace survives tapping several frames in at once.
- That kept presses give the count and the pace that a signal would have, and that a phone that's out of touch foresees what the server makes of them. src/late_entries.tests tries both over generated outages.
- That the phone keeps each tap, sends it under the right account and tells whoever tapped. site/src/outbox.tests tries that with wrong clocks, reloads, second tabs, a generated signal and generated stalls.
- That a double tap is one tap, and that a rewind follows its phone's presses or is never made. Both are tried over generated presses and signals.
- That the big button stays clear of "Call a break", in Chromium on generated phones from 360 to 430 wide.
- The wording of other refusals, and all that the page shows. That includes how long the button holds, on a screen that's in view, opened, woken or returned to with no signal, and that an open menu keeps its items. The proofs are about the tap that's sent, and can't tell whether a photo was taken.
- People acting at once, lost replies and crashes. src/board.tests also compares the server with a paper log, over generated days.
- On the built server, a shot of 10,000 frames that ends with 500 kept taps, another with 600 marks, and joining with no mail relay.

No test reads the page's colors. Losing the signal, waking a phone and keeping its screen on haven't been tried on a real one, and the last needs https.

## Finding your way
src/ is the server. Start with frame_log.stet, pace.stet and forecast.stet, which are plain functions, and then state.stet and access.stet. site/src/ is the page, and its main screen is shot_screen.stet. Its outbox.stet keeps and sends presses, carrying_on.stet adds them to the board, and server_clock.stet follows the server's time. share/ has the sums that both sides do.

The page uses Stet's look, dialogs, toasts, menus, icons and avatars, and its data table for the shots and the whole log. The 20 newest lines under the button are a plain list, since they mix frames with sentences, and a table's toolbar and cards would crowd a phone. People is the starter's list. The question about a wait is an AlertDialog, since `dialog.confirm` closes when its button goes, as it does if someone else marks the wait first. Tabs would hide the log, and relative_time would call most frames "now", so neither is used.

## Putting it online
For a hosting service, run `stet release --verify --target x86_64-linux-gnu` and then `stet deploy docker`, which adds a Dockerfile and out/backup. Ship everything in out/, and give it these settings. `stet doc DEPLOY BACKUPS` has the rest.
- HOST=0.0.0.0 serves other machines, and PORT is 8080 by default. HOSTS lists the names that people call it by, separated by commas, such as notes.example.com or a router's nas.lan or nas.fritz.box. The server refuses any other, apart from an address or a local name such as localhost.
- STET_BEHIND_PROXY=https says that a proxy in front of it handles TLS. With no proxy, as on a local network, set it to `none`. Passwords and cookies then travel unencrypted.
- DATA is the folder that it saves in, which has to be on a disk that lasts. After the first start, set DATA_THERE=1, so that it won't start empty if that disk is missing. Back it up with `out/backup --from FOLDER --to NEW_FOLDER`, and never with cp.
- ADMIN_EMAIL and ADMIN_PASSWORD add a director. Use an address that's yours, since its mail can reset the password. If no director can sign in, a new address adds another.
- SMTP is the mail relay's HOST:PORT, and SMTP_LOGIN is user:password@HOST if it needs a login. MAIL_FROM is the sender's address, and SITE_URL is where a mail's links lead. Don't use SMTP=log online, since whoever can read the log could then reset anyone's password.
