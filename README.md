# The Crest Is Coming

This is a river watchers' board for a Bangladeshi river. Volunteers type in levels from painted gauges. When a gauge rises and then falls, the board warns each gauge below of when that peak should arrive, and about how high it will be. The duty officer gets a list of who to phone, led by silent gauges whose peak is near, and publishes short notices for visitors. NOTES.md has the rules.

## Trying it
The program is written in Stet, and needs Node 22.15 or later to build and test. Start it from this folder:

    ADMIN_EMAIL=you@example.com ADMIN_PASSWORD=a-long-password stet run --watch

1. Open http://127.0.0.1:8081, press "Sign in", and sign in with that address and password.
2. Go to Gauges, and add these two with "Add a gauge". Leave the other fields as they are.

   | Name | District | Danger mark (m) | Travel time (hours) |
   |-|-|-|-|
   | Noonkhawa | Kurigram | 26.05 | The first gauge has none. |
   | Chilmari | Kurigram | 23.25 | 8 |

3. Go to Board, and press Noonkhawa. Type 26.10 as its water level, and press "Send the reading". The page says "Saved 26.10 m for Noonkhawa."
4. A gauge takes one reading a minute. So wait a minute and send 26.60, and then wait another and send 26.40. The water has now risen and fallen.
5. Go to Board. It says "The crest is coming to Chilmari" and "about 23.80 m, 55 cm above the danger mark". The time that it gives is 8 hours after your second reading, by the clock in Bangladesh.
6. Go to Calls. Chilmari is the only gauge there, with "Unknown" and "Peak near, reading overdue", since it has never been read. In place of someone to phone, it says "Nobody reads this gauge."

For a real river, invite volunteers and officers under People, and give each gauge its volunteers under Gauges. Add past floods there too, since they make the heights better. `stet run` prints the mail that it would send. An admin is an officer who also gives out roles, and admins can demote or disable each other.

## What's proved, and what's only tested
A proved rule holds for every case, and a tested one has only been tried on some.

These are proved about who can do what:
- Volunteers report only their own gauges, in their own name, and never for a time to come. A saved reading is never altered, and only its reporter or an officer can withdraw it.
- Once they've confirmed a reading from the last week, it's saved with the level that they sent, unless that minute already has one.
- Only an officer changes the gauges, their volunteers or the past floods, notes a call, or publishes or takes down a notice.
- Only its owner or an officer changes a phone number. Nothing that a visitor or a volunteer can look up depends on someone else's number, though the list of those lookups is kept by hand.

These are proved about what the board works out:
- Every gauge is listed, from the top of the river down, with the reading that was observed last. It's unknown exactly when it's overdue or has never been read.
- A gauge is called rising or falling only if its own readings show that, by 3 cm or more. It's never called falling or steady when it's 10 cm or more over a reading from the 3 hours before.
- Each warning is of a saved reading that a lower one followed. It's for a gauge below, and for the usual travel time later.
- If a gauge's highest reading ever was a crest in the last 14 days, every gauge below is warned until a day after it's due. Only a later top at the warned gauge, or at one on the way, can end that sooner. If the crest was near danger or above, this still holds while its gauge rises over it, until the water falls again.
- A gauge's own readings only end its warning if they show a fall of 10 cm, or a smaller fall once the peak is due. While it's warned, so is each gauge further down, unless one below it has peaked since.
- A gauge that wasn't read within 6 hours of when a peak was due can't end that warning further down, unless it peaked early.
- With all else the same, a higher peak never gets a lower estimate. No estimate is under its gauge's newest level, unless that gauge is unknown.
- The call list has just the gauges that are overdue or have a peak near, in the order that NOTES.md gives.

The proofs trust Stet's libraries to store the data and to say who is signed in. They don't cover a request that crashes, or data that an earlier release saved. Some also rely on no two gauges being in the same place, which is checked on each change.

The code has proofs of some finer points too. These are only tested:
- Each screen shows those answers in the right words and keeps time, with or without a connection.
- The page sends the right time with a reading, and asks about a surprising level.
- A higher reading takes away no warning from a peak near danger or above, even if that wasn't its gauge's highest yet.
- The charts, the notices that are up, the phone numbers on the call list and the saved past floods are right.
- Accounts and roles work, and the officer's screens are refused to anyone else.

Nothing checks that a volunteer read the gauge correctly, or that the river keeps to its usual travel times. Nor is every real crest announced, as the next section shows.

## What it can miss
The water can go higher than an estimate, as with local rain or a tributary. Where no past flood has a level at both gauges, an estimate rests only on their danger marks, which is rougher still.

A gauge that has begun to rise again, but by under 10 cm, can still be called falling, and count towards "The river is falling at every gauge". That headline can also show while a crest that wasn't recognized is on its way.

The board is for rivers that a peak travels in 13 days or less, from the top gauge to the bottom one. On a slower one, a warning can end too soon, even before its peak is due.

Readings can't always show which peak is which, and the rules for that are kept simple. A *ripple* is a small top on the side of higher water, and isn't announced.
- One reading within 6 hours of when a peak was due counts as watching for it. If the gauge then misses the crest, its next peak can still be taken for it, and put off the warning further down by up to a day, or longer after a flat top. A gauge that wasn't watching errs the other way, and those below may be told of one crest twice.
- An early fall of 10 cm, or any fall once the peak is due, still ends a gauge's warning, though the real crest may be yet to come. The gauges further down then go by that gauge's peak, and can be given too early a time and far too low a height. The warning returns once the gauge reads higher.
- A top that's over 50 cm under its danger mark stops being announced as soon as higher water makes it a ripple. Nothing takes its place until that water falls, however high it gets.
- A higher reading from before a gap of 48 hours or less can still make a crest a ripple. A longer gap can have one crest announced twice.
- A crest needs a lower reading before it. If the first reading after a gap is the top, and is lower than the last one before the gap, nothing is announced. If the two are the same, they make one flat top, which is dated from before the gap.

A gauge can be reported once a minute, and a week of such readings can make the board slow. With 25 gauges read hourly, the server answers in a few milliseconds. If one of them zigzags every minute for a week, it takes 2 to 3 seconds and sends 21 MB. An officer can withdraw those readings one at a time, or remove the gauge.

## Known faults
Most of these could mislead someone or lose a reading, as could the limits above.
- A "just now" level that's held up in the network is dated from when it arrives, so it can look newer than it is.
- After a send whose replies were all lost, the next reading from that form can be taken for a repeat and not saved, even hours later. The page says so.
- After a failed send or a question, the form keeps that time. A new level that's typed over it gets the old time, unless "Read just now" is pressed.
- Backspace in a gauge's list of volunteers takes one off with no question, and their next reading is refused.
- In Add or Move a gauge, "Neighboring gauge" can change by itself when another officer adds one. The gauge is then saved in the wrong place, and its peaks get the wrong times.
- A slip in a danger mark is saved with no question, and can turn a flooded gauge to "Below danger".
- A harmless old peak can keep the headline while another gauge is above danger. The headline can also give the low level of a peak at an unknown gauge.
- Warning notices are only on the board, and not on a gauge's own page. When a session ends, the sign-in form hides an open board.
- Dates have no year, so a gauge's readings from a year ago can look recent.
- An admin's invitations still work after that admin has been disabled, even one that makes another admin.
- The search for a volunteer misses a Bengali name that's typed with another keyboard's spelling of the same letter, such as য়. Typing just the letters before that one finds it.
- A phone number is refused if it's in Bengali digits, or has the invisible marks that copying one can add.
- After a password has been set, "Sign in with it" leads to the public board, where the person still has to press "Sign in".
- On a phone, the names under the headline can't be read if the river has many gauges, such as 25. The list below them is fine.

## Finding your way
- src/ is the server. Start with state.stet, which has the saved data and its rules, and access.stet. peaks.stet tells peaks from ripples, forecast.stet follows each peak down the river, estimating.stet works out its height, trends.stet finds each gauge's rise or fall, and board.stet puts them together. board_promises.stet says what that comes to for someone downstream.
- share/ is used by both sides. condition.stet decides when a gauge is unknown, and trend.stet when it's called rising or falling.
- site/src/ is the page, with a file for each screen. urgency.stet picks and orders the call list, and river_clock.stet keeps the time.
- The tests are filed by subject. src/scenes.tests sets up their gauges and readings, src/screens.tests reads the page, and src/flood.tests sets up a whole river in flood, which suits screenshots too.

To check a change, run `stet prove --thorough` and `stet test --thorough --scripts`. After changing how a page loads or keeps time, also run `stet build` and slow/loading.sh. The generated tests can't use a mailed link, edit a past flood, or try a leaver's old ids, and `stet test` says so. Scenes in src/reset.tests, src/past_floods.tests and src/access.tests cover those.

The page uses Stet's look, data table, dialogs, toasts, MultiSelect and icons. It leaves out extra/sortable, since a gauge's place follows from a travel time, which a drag can't give. It also leaves out widgets/relative_time, since a reading's age has to go by the same clock as its condition, and not by the device's. The question about a surprising level is an AlertDialog and not `dialog.confirm`, since its Yes has to send the form again.

## Putting it online
Stet's pages are experimental.

For a hosting service, run `stet release --verify --target x86_64-linux-gnu` and then `stet deploy docker`, which adds a Dockerfile and out/backup. Ship everything in out/, and give it these settings. `stet doc DEPLOY BACKUPS` has the rest.
- HOST=0.0.0.0 serves other machines, and PORT is 8080 by default. HOSTS lists the names that people call it by, separated by commas, such as notes.example.com or a router's nas.lan or nas.fritz.box. The server refuses any other, apart from an address or a local name such as localhost.
- STET_BEHIND_PROXY=https says that a proxy in front of it handles TLS. With no proxy, as on a local network, set it to `none`. Passwords and cookies then travel unencrypted.
- DATA is the folder that it saves in, which has to be on a disk that lasts. After the first start, set DATA_THERE=1, so that it won't start empty if that disk is missing. Back it up with `out/backup --from FOLDER --to NEW_FOLDER`, and never with cp. A release from before past floods were added can't open data that has them.
- ADMIN_EMAIL and ADMIN_PASSWORD add an admin. Use an address that's yours, since its mail can reset the password. If no admin can sign in, a new address adds another.
- SMTP is the mail relay's HOST:PORT, and SMTP_LOGIN is user:password@HOST if it needs a login. MAIL_FROM is the sender's address, and SITE_URL is where a mail's links lead.
