# Frames Before Dusk

A shared frame log for an outdoor stop motion crew. Each person taps one huge button after taking a frame. Every phone shows the film made, the frames to go and the likely finish against the director's cutoff, and says how much shorter the action must be if they're behind. When the tripod is kicked, the director rewinds to the last good frame. NOTES.md has the rules, and the questions that the brief left open.

## Starting it
    ADMIN_EMAIL=you@example.com ADMIN_PASSWORD=a-long-password stet run --watch

Open http://127.0.0.1:8081 and sign in with those details, as the director. Start a shot or load the sample shoot, and set your name under your account. The others create accounts, and you let them in on the People screen, or invite them from there. The server also starts with no settings, but then has no director. `stet run --watch` and the tests need Node 22.15 or later.

Joining, invitations and password resets need mail. With no mail settings, `stet run` prints each code and link that it would send. A built server doesn't, and refuses those with "This site can't send email yet." Give it a relay, as below, or set SMTP=log to have it print them.

One server is for one crew. Logging needs a connection: a tap is retried for 30 seconds, and then the page says that it failed. Any director can demote or disable another.

## What's proved, and what's tested
`stet prove` shows these for every mutation (src/state.stet):
- Only a director rewinds, starts a shot, changes its plan or chooses the shot on set.
- Nothing in a log is ever changed or removed.
- Each frame takes the next number, a rewind only goes back, and a break leaves the count alone.
- Only the crew add to a log, under their own accounts and at the server's time.

The sample shoot is the exception to the last: only a director can add its made-up entries. That those are made up and in order is checked each time it's loaded.

It shows these for the functions that decide them. That the queries and mutations give those the right log and pass on their answers is only tested.
- The film has exactly one frame of each number up to its count, and no abandoned frame (src/frame_log.stet).
- A tap is accepted just when it's for the next frame, from a phone that has seen every rewind. One for a number that's in the film is pointed to the frame that has it.
- A rewind can go to any earlier frame or to the start, and the count that's saved is the one that was chosen (src/access.stet).
- At the moment of a rewind, the pace doesn't change (src/pace.stet).
- The frames still needed are the target less the count, or none once it's reached. A finish that's called in time is never after the cutoff, and a cut is never more than is left to shoot (src/forecast.stet).
- Given the pace and the time that the next frame is due, the cut is enough, and one frame less wouldn't be. Working out those two is only tested.

The rest is only tested, by `stet test --thorough --scripts`: that outsiders see no shot and the crew see no email addresses, the wording of refusals, all that the page shows, people tapping at once, lost replies, crashes, and a shot of 10,000 frames on the built server. Keeping the screen on hasn't been tried on a real phone, and needs https.

## Finding your way
src/ is the server. Start with frame_log.stet, pace.stet and forecast.stet, which are plain functions, and then state.stet and access.stet. site/src/ is the page, and its main screen is shot_screen.stet.

The page uses Stet's look, dialogs, toasts, menus, icons and avatars, and its data table for the shots and the whole log. The 20 newest lines under the button are a plain list, since they mix frames with sentences, and a table's toolbar and cards would crowd a phone. People is the starter's list. Tabs would hide the log, and relative_time would call most frames "now", so neither is used.

## Putting it online
For a hosting service, run `stet release --verify --target x86_64-linux-gnu` and then `stet deploy docker`, which adds a Dockerfile and out/backup. Ship everything in out/, and give it these settings. `stet doc DEPLOY BACKUPS` has the rest.
- HOST=0.0.0.0 serves other machines, and PORT is 8080 by default. HOSTS lists the names that people call it by, separated by commas, such as notes.example.com or a router's nas.lan or nas.fritz.box. The server refuses any other, apart from an address or a local name such as localhost.
- STET_BEHIND_PROXY=https says that a proxy in front of it handles TLS. With no proxy, as on a local network, set it to `none`. Passwords and cookies then travel unencrypted.
- DATA is the folder that it saves in, which has to be on a disk that lasts. After the first start, set DATA_THERE=1, so that it won't start empty if that disk is missing. Back it up with `out/backup --from FOLDER --to NEW_FOLDER`, and never with cp.
- ADMIN_EMAIL and ADMIN_PASSWORD add a director. Use an address that's yours, since its mail can reset the password. If no director can sign in, a new address adds another.
- SMTP is the mail relay's HOST:PORT, and SMTP_LOGIN is user:password@HOST if it needs a login. MAIL_FROM is the sender's address, and SITE_URL is where a mail's links lead. Don't use SMTP=log online, since whoever can read the log could then reset anyone's password.
