# Frames Before Dusk

This is a web app for a stop motion crew who have to finish a shot outdoors before the light goes. Each person signs in on a phone, and taps one huge button after taking a frame. Every phone then shows the film made, the frames to go and the likely finishing time. If the crew are behind, it says how much shorter the action must be. When the tripod is kicked, the director rewinds to the last good frame.

SPEC.md is the owner's brief, and NOTES.md has the detailed rules.

## Try it
You need Stet, and Node 22.15 or later for the tests and for `stet run --watch`. Start the server from this folder:

    ADMIN_EMAIL=you@example.com ADMIN_PASSWORD=a-long-password stet run

1. When it says that it's listening, open http://127.0.0.1:8080 and sign in with that address and password. You're the director.
2. Choose **Load the sample shoot**. A made-up crew has taken 150 of its 240 frames.
3. Press the big button, which says **Log frame 151**. Your frame appears in the log, and the button offers 152.
4. Read the summary above the button. It says **Film made 12.58 s** of 20 s, and **Frames to go 89** of 240. This crew is behind, so its headline is like "Make the action 1.83 s shorter". That figure depends on how long you took.

Ctrl-C stops the server, and what you logged stays in data/.

## Shooting with a crew
The director starts a shot by giving its length in frames and the time that the light goes. The others create accounts and are let in on the People screen, or are invited from there. Everyone can set their own name under their account. One server is for one crew. It may have several directors, and any of them can demote or disable another.

Joining, invitations and password resets need mail. With no mail settings, `stet run` prints each code and link that it would send. A built server refuses those with "This site can't send email yet." Give it a relay, as under "Putting it online", or set SMTP=log to have it print them on your own machine.

**Tap once for each photo.** A press within half a second of your phone's last counted tap is the same tap, and brings no notice. To catch up on several frames, tap about a second apart. For five seconds after a frame is logged, anyone else's tap is for that same frame, and they're told who got there first.

**Call a break when you stop,** or the wait counts as one slow frame, and makes the forecast too gloomy for the next 20. If you forgot, log the next frame as usual, find it in the log under the button, and choose **That was a break**. Any of the crew can do that for a frame that took two minutes or more. Its line then says who marked it, and the forecast becomes what it would have been if the break had been called. It can't be undone.

**With no signal, carry on tapping.** A tap or a break that can't be sent, or has no answer after two seconds, is *kept* on the phone. The button offers the next number, and the summary says that it's out of touch and goes on with that phone's taps. When the signal is back, what's kept is sent by itself, logged at the time that it was pressed, and marked "sent late". A notice says how many were logged, and which weren't and why.

What's kept survives a reload, a closed tab or a sign-out. It's sent only while the page is open in that browser, under the account that tapped it. Rewinds, changes of plan and "That was a break" need a signal.

## Limits
1. **A stray tap is a frame.** That includes a second tap for one photo that's five seconds late, and a press meant for "Shorten it" just as that question closes by itself. The director can rewind it.
2. **The page doesn't open without a signal,** and clearing the browser's data loses what's kept. So leave it open.
3. **Kept taps are matched by number alone.** If two phones give different photos one number, they make one frame, and the second is told only who got there first. With no signal, have one person do the tapping.
4. **With no signal, a phone may offer an old number,** at first with no warning, after waking or after going Back to a shot's own address. Use "On set", and check the number with the crew.
5. **Changing a phone's clock while taps wait shifts their times,** which can make the forecast too hopeful. Leave it until they're sent. A clock that's just wrong does no harm.
6. **On a slow signal, quick presses can be lost.** The button ignores taps for up to two seconds while one is unanswered, and a break that's called in that time may be dropped, with a notice. Wait for each new number, and call the break again.
7. **Kept taps can make a break count as a slow frame.** If they arrive during an earlier break, they end it. That loses a later kept break that "was logged", or the break that a shot starts on when it's put back on set. Mark that wait as a break.
8. **A long wait is offered for marking only in the newest 20 lines,** so it may leave them while it still counts. Mark it soon.
9. **Kept taps are refused if the director rewinds or changes shots first,** or if they're over 24 hours old, even after their phone has said "That's a wrap". Putting the shot back doesn't recover them. So the director should first check that no phone has taps waiting.
10. **The frame sheet's photo numbers go wrong after taps that missed a rewind,** since the camera has those photos and the log doesn't. Tell the editor how many the notice gave.
11. **A rewind that has been sent can't be cancelled.** With no signal, its dialog covers the button for 30 seconds, and if the request only stalled, the rewind is made even after Cancel. Rewind with a good signal, or check the log afterwards.
12. **With no signal, other screens get in the way.** If the connection dies with no sign, following a link and coming back can each take half a minute, and no frame can be tapped meanwhile. So stay on the shot's screen. On the error page a notice covers "On set" and "Shots", but "Back to the set" works.
13. **SMTP=log doesn't work on a local network,** so nobody can join or be invited there without a mail relay. Make the accounts beforehand, with the server on one machine.
14. **A page that's still open from an older release** can log, but lacks the later fixes. Reload it.

## What's proved, and what's tested
`stet prove --thorough` checks the proofs, and `stet test --thorough --scripts` runs the tests. The proofs trust Stet's store and its sign-in. They don't rule out a panic on the server, which saves nothing, and they cap times at many thousands of years.

These are the main things that are proved. Each file has the exact claims.
- **The log can be trusted, whatever mutation is added later** (src/state.stet). Nothing in it is changed or removed, and each frame takes the next number. Only the crew add to it, under their own accounts and for the shot on set, apart from a sample's made-up past. Only a director rewinds, or plans or changes a shot.
- **A prompt tap by one of the crew makes one frame** (src/shooting.stet), just when it's for the next frame of the shot on set, its phone has seen every rewind, and the newest frame isn't someone else's from the last five seconds. Whoever is second is told who got there first.
- **A rewind saves the count that was chosen.** It's accepted just when it goes back, in the shot on set, from a director's screen that has seen every rewind.
- **Sending a press again changes nothing** once it has been logged, or turned down as a kept one (src/presses.stet).
- **A kept tap makes one frame** (src/late_entries.stet), just when it's for the next frame of the shot on set, has seen every rewind and is at most 24 hours old, unless the server's clock is behind the newest frame. It has the time that its phone gave, but is never in the future or before the frame before it.
- **A line that a press adds at its first try is marked "sent late"** just when that try arrives over five seconds after the time that its phone gave.
- **Marking a wait takes away that frame's time,** and changes no other time, count or break (src/marks.stet). It needs a wait of two minutes, in the shot on set.
- **The server's log and forecast are true to what's saved** (src/board.stet, src/pace.stet, src/forecast.stet). A frame is shown as abandoned just when a later rewind went back to before it. The pace follows the rule in NOTES.md, and the likely finish follows from the pace. The cut is enough at that moment, and one frame less wouldn't be.
- **Someone who is waiting to be let in gets the same refusal** from every call about shots, whatever is saved (src/privacy.stet). Those calls are listed by hand, and timing isn't covered.
- **No sum, index or division in the page's own code can fail,** apart from a count that goes up by one.

The server checks three rules as it runs: that only a director sets someone else's name, that the sample's entries are made up and in order, and that the logs that another release saved are in order. If a saved log isn't, the server doesn't start, and says why.

The following are only tested, mostly by scenes that run the real page against the real server:
- **The proofs lean on jobs that are only tested.** Those are passing each press to its rule and the answer back, giving the right person's name, and placing the breaks in a log that has late entries, which affects the pace.
- **What the page does and shows is only tested.** It drops a double tap, holds the button, times, keeps and sends presses, has a rewind wait for them, and carries the summary on with no signal. Those are tried over generated presses, signals and clocks, and the button's position over generated phones in Chromium.
- **So are some of the server's rules.** Those cover accounts, hiding shots from visitors and email addresses from the crew, saving a plan, when a kept break is logged, and the reasons for most refusals.
- **Whole days are tested too,** against a paper log, and with people acting at once, lost replies and crashes. A script takes the built server through shots of 10,000 frames.

No test reads the page's colors. Losing the signal, waking a phone and keeping its screen on haven't been tried on a real one, and the last needs https.

## Finding your way
src/ is the server. Start with frame_log.stet, pace.stet and forecast.stet, which are plain functions, and then state.stet and access.stet. Taps and breaks arrive at presses.stet. share/ has the sums that both sides do.

site/src/ is the page, and its main screen is shot_screen.stet. The big button is frame_button.stet, and its two holds are same_photo.stet and surprise.stet. A press goes through pressing.stet, and if it's kept, through sending.stet and telling.stet. Meanwhile outbox.stet stores it, carrying_on.stet adds it to the board, and server_clock.stet dates it.

The page uses Stet's look, dialogs, toasts, menus, icons and avatars, and its data table for the shots and the whole log. The 20 newest lines under the button are a plain list, since they mix frames with sentences, and a table's toolbar and cards would crowd a phone. People is the starter's list. The question about a wait is an AlertDialog, since `dialog.confirm` closes when its button goes, as it does if someone else marks the wait first. Tabs would hide the log, and relative_time would call most frames "now", so neither is used.

## Putting it online
For a hosting service, run `stet release --verify --target x86_64-linux-gnu` and then `stet deploy docker`, which adds a Dockerfile and out/backup. Ship everything in out/, and give it these settings. `stet doc DEPLOY BACKUPS` has the rest.
- HOST=0.0.0.0 serves other machines, and PORT is 8080 by default. HOSTS lists the names that people call it by, separated by commas, such as notes.example.com or a router's nas.lan or nas.fritz.box. The server refuses any other, apart from an address or a local name such as localhost.
- STET_BEHIND_PROXY=https says that a proxy in front of it handles TLS. With no proxy, as on a local network, set it to `none`. Passwords and cookies then travel unencrypted.
- DATA is the folder that it saves in, which has to be on a disk that lasts. After the first start, set DATA_THERE=1, so that it won't start empty if that disk is missing. Back it up with `out/backup --from FOLDER --to NEW_FOLDER`, and never with cp.
- ADMIN_EMAIL and ADMIN_PASSWORD add a director, and a new server has none without them. Use an address that's yours, since its mail can reset the password. If no director can sign in, a new address adds another.
- SMTP is the mail relay's HOST:PORT, and SMTP_LOGIN is user:password@HOST if it needs a login. MAIL_FROM is the sender's address, and SITE_URL is where a mail's links lead. Don't use SMTP=log online, since whoever can read the log could then reset anyone's password.
