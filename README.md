# The Crest Is Coming

A river watchers' board for a Bangladeshi river. Volunteers type in levels from painted gauges, and each gauge says whether its water is rising or falling. When a gauge rises and then falls, the board shows when that peak should reach each gauge below, and about how high it will be there, going by the past floods that officers have recorded. The duty officer gets a list of who to phone, led by silent gauges whose peak is near, and publishes short notices for visitors. NOTES.md has the rules.

## What it can miss
The water can go higher than an estimate, as with local rain or a tributary. Where no past flood has a level at both gauges, an estimate rests only on their danger marks, which is rougher still.

A gauge that has begun to rise again, but by under 10 cm, can still be called falling, and count towards "The river is falling at every gauge". That headline can also show while a crest that wasn't recognized is on its way.

The board is for rivers that a peak travels in 13 days or less, from the top gauge to the bottom one. On a slower one, a warning can end too soon, even before its peak is due.

Readings can't always show which wave is which, and the rules for that are kept simple:
- One reading within 6 hours of when a peak was due counts as watching. If the gauge then misses the crest, its next peak can still be taken for it, and put off the warning further down by up to a day, or longer after a flat top. A gauge that wasn't watching errs the other way, and those below may be told of one crest twice.
- An early fall of 10 cm, or any fall once the peak is due, still ends a gauge's warning, though the real crest may be yet to come. The gauges further down then go by that gauge's peak, and can be given too early a time and far too low a height. The warning returns once the gauge reads higher.
- A top that's over 50 cm under its danger mark stops being announced as soon as higher water makes it a ripple. Nothing takes its place until that water falls, however high it gets.
- A higher reading from before a gap of 48 hours or less can still make a crest a ripple, which isn't announced. A longer gap can have one crest announced twice.
- A crest needs a lower reading before it. If the first reading after a gap is the top, and is lower than the last one before the gap, nothing is announced. If the two are the same, they make one flat top, which is dated from before the gap.

A gauge can be reported once a minute, and a week of such readings can make the board slow. With 25 gauges read hourly, the server answers in a few milliseconds. If one of them zigzags every minute for a week, it takes 2 to 3 seconds and sends 21 MB. An officer can withdraw those readings one at a time, or remove the gauge.

## Known faults
Most of these could mislead someone or lose a reading, as could the limits above.
- A "just now" level that's held up in the network is dated from when it arrives, so it can look newer than it is.
- After a send whose replies were all lost, the next reading from that form can be taken for a repeat and not saved, even hours later. The page says so.
- After a failed send or a question, the form keeps that time. A new level that's typed over it gets the old time, unless "Read just now" is pressed.
- Backspace in a gauge's list of volunteers takes one off with no question, and their next reading is refused.
- In Add or Move a gauge, "Neighboring gauge" can change by itself when another officer adds one. The gauge is then saved in the wrong place, and its peaks get the wrong times.
- A slip in a danger mark is saved with no question, and can turn a flooded gauge to "Below danger".
- A harmless old peak can keep the headline while another gauge is above danger. The headline can also give the low level of a peak at an unknown gauge.
- Warning notices are only on the board, and not on a gauge's own page. When a session ends, the sign-in form hides an open board.
- Dates have no year, so a gauge's readings from a year ago can look recent.
- An admin's invitations still work after that admin has been disabled, even one that makes another admin.
- The search for a volunteer misses a Bengali name that's typed with another keyboard's spelling of the same letter, such as য়. Typing just the letters before that one finds it.
- A phone number is refused if it's in Bengali digits, or has the invisible marks that copying one can add.
- After a password has been set, "Sign in with it" leads to the public board, where the person still has to press "Sign in".
- On a phone, the names under the headline can't be read if the river has many gauges, such as 25. The list below them is fine.

## Starting it
It's written in Stet, and needs Node 22.15 or later to build and test.

    ADMIN_EMAIL=you@example.com ADMIN_PASSWORD=a-long-password stet run --watch

Open http://127.0.0.1:8081 and sign in. List the gauges and any past floods under Gauges, invite volunteers and officers under People, and give each gauge its volunteers. `stet run` prints the mail that it would send. An admin is an officer who also gives out roles, and admins can demote or disable each other.

To check a change, run `stet prove --thorough` and `stet test --thorough --scripts`. After changing how a page loads or keeps time, also run `stet build` and slow/loading.sh.

## What's proved, and what's only tested
Proved for every change that the server can save, and checked again as each is saved:
- Volunteers report only their own gauges, in their own name. A reading is dated to the minute, within the last week and never in the future, and its gauge is on the list.
- A reading is never altered, and only its reporter or an officer removes it.
- Only an officer changes the gauges, their volunteers or the past floods, notes a call, or publishes or takes down a notice.
- A notice is in its author's name and ends within 72 hours. The only edit is to end it sooner.
- Only its owner or an officer changes a phone number.

Proved of single requests:
- A confirmed reading from a gauge's volunteer or an officer is accepted, if it's from the last week and its minute is free. It's saved with the level and the minute that were sent, or the minute that it arrived if none was sent. That this is when the gauge was read isn't proved.
- Adding or moving a gauge puts it where the officer said. Neither that, nor editing or removing one, moves any other. Changing a travel time moves that gauge and all below it by the same amount.

Proved of the gauges that the server sends:
- The board has every gauge, from the top of the river down, with its own danger mark, time limit and newest reading by time of observation. A gauge's own page, a volunteer's page and the call list are sent the same. The call list is sent every gauge, each with just its own volunteers.
- A gauge's rise or fall is measured from the latest of its own readings that's 3 to 48 hours older than its newest, or from the lowest since if the water has turned, as NOTES.md says. It has none only if there's no such earlier reading. It's never falling or steady when the newest is 10 cm or more over one from the 3 hours before. It counts as rising or falling exactly when the change is 3 cm or more. That changes no peak, no estimate and no place on the call list.
- Nothing that a visitor or a volunteer can ask to see depends on someone else's phone number, or on a note of a call. src/privacy.stet lists those queries by hand. Only a gauge's volunteers and the officers get a reporter's name on its page.

Proved of peaks and their warnings. A *warning* tells a gauge when to expect a peak from above. A gauge *on the way* is between the two. A *ripple* is a top with higher water beside it and no dip of 10 cm between, as NOTES.md defines it. Later water only makes one of a top that's near danger or above once a lower reading has followed that water.
- The peaks that are followed are exactly the rises and falls in the last 14 days that aren't ripples, whether their tops are flat or not. Each has a saved, lower reading that was observed after it.
- Within those 14 days, the highest water between two gaps of over 48 hours is followed as a peak, whatever was read beyond the gaps. That needs a lower reading before it and another after it, both between the gaps.
- Each peak is expected at every gauge below and at none above, exactly the saved travel time later.
- While a peak is followed, its warning ends in just three ways, which NOTES.md defines: the warned gauge has a peak of its own, a gauge on the way sees it pass, or it's a day overdue. They all end if the peak becomes a ripple, which takes just one higher reading for a top that's over 50 cm under its mark.
- While a gauge is warned of a peak, so is each one further down, unless a gauge below the first has had a later peak.
- A gauge's readings only end a warning, there or further down, if they show a fall of 10 cm, or a smaller fall that was read once the peak was due there.
- A gauge on the way can't end or put off a warning if it has only seen later waves. Nor can one that has no reading within 6 hours of when the peak was due there, unless it peaked early and hasn't read higher since.
- A warning only gives way to a peak that was observed later, and never to one that came by the time that an earlier peak was due. A single peak on the way never replaces two from the same gauge. The new warning can still be for a sooner time, and far lower water.
- If a gauge rose to its highest reading yet in the last 14 days, and has since fallen, every gauge below is warned until a day after it's due. If that crest was near danger or above, this goes on while the gauge reads higher, until it falls from there. Only a top at the warned gauge or on the way can end that sooner. It has to come at least half the travel time later, and be followed by a lower reading and no higher one.

These don't promise that every real crest is announced. The rules for ripples and for matching peaks can still drop or delay one, as "What it can miss" shows.

Proved of a peak's estimated height:
- It's worked as NOTES.md says, from the peak, the past floods that have a level at both gauges or else their danger marks, and the warned gauge's newest reading. It doesn't change which peaks are expected, or when.
- With all else the same, a higher peak never gives a lower estimate. A peak that's as high as a past flood was at the same gauge, or higher, never gets an estimate under what that flood reached at the warned gauge.
- It's never under the warned gauge's newest level, unless that gauge is unknown. That stays true on a page that has lost its connection.

Proved of what the page decides. That each screen then shows it, and in the right words, is only tested.
- A gauge is unknown exactly when it's overdue or has never been read. Otherwise it's above, near or below danger as NOTES.md says.
- Every gauge that's overdue or has a peak near is on the call list once, and no other is. Each has the right reason, and the whole list is in the order that NOTES.md gives.
- A gauge's summary leaves out a level or an estimate exactly when the gauge is unknown and that figure is under the danger mark. This doesn't cover its chart, its list of readings, or the headline's words on how high a peak was where it passed.
- A gauge's rising or falling line is left out exactly when the gauge is unknown and wasn't rising.
- The river counts as falling at every gauge exactly when each one is under its danger mark, isn't unknown, and counts as falling. The water may still have turned, by under 10 cm.
- The headline takes the earliest serious peak that's still to come or under 3 hours past due. A peak is serious unless its estimate is over 50 cm under the danger mark. The choice when there's no such peak is only tested.
- A gauge's summary never leaves out a peak whose estimate is higher than all of those that it gives. Which others it gives is only tested.

The proofs take the store's and the sign-in library's word for what they do, such as who the user is. They say nothing of a call that panics, or of rows that an earlier release saved.

Checked only as the server runs: no two gauges are in the same place, which the proofs that a warning gives way to a later peak, and that it's also given further down, take for granted, and no past flood has a level at a gauge that isn't on the list. The library refuses the officer's routes to anyone else. That each of them asks it to is tested, with a request that works, for a visitor, volunteers, and someone who has been demoted or disabled.

Everything else is only tested. That includes:
- All that the page shows, its clock, and giving those functions the gauges and the time, with or without a connection. test/loading.mjs tries loads that stall, in Chromium.
- That a higher reading never takes away any warning from a peak near danger or above, whatever the gauges on the way have seen.
- The time that the page sends with a reading, including one that has had to wait. "Known faults" has a case where a reading is saved as newer than it is.
- The readings and peaks on a chart, and when a summary says that its gauge last peaked.
- The phone numbers, their links and the notes of calls on the call list.
- That a past flood is saved as it was typed, the limits of 20 floods and 10 m, and that changing the gauges loses no level but a removed gauge's.
- Asking about a surprising level, which notices are up, unique names, and accounts and roles.
- That no write gives away a secret, and that outsiders can't tell an email address or who wrote a notice.

The generated tests can't use a mailed link, edit a past flood, or try a leaver's old ids, and `stet test` says so. Scenes in src/reset.tests, src/past_floods.tests and src/access.tests cover those. Nothing checks that a volunteer read the gauge correctly, or that the river keeps to its usual travel times.

## Finding your way
- src/ is the server. Start with state.stet, which has the saved data and its rules, and access.stet. peaks.stet and forecast.stet follow the flood, estimating.stet works out its height, trends.stet finds each gauge's rise or fall, and board.stet puts them together. board_promises.stet says what that comes to for someone downstream.
- share/ is used by both sides. condition.stet decides when a gauge is unknown, and trend.stet when it's called rising or falling.
- site/src/ is the page, with a file for each screen. urgency.stet picks and orders the call list.
- src/flood.tests sets up a whole river in flood, for tests and screenshots.

The page uses Stet's look, data table, dialogs, toasts, MultiSelect and icons. It leaves out extra/sortable, since a gauge's place follows from a travel time, which a drag can't give. It also leaves out widgets/relative_time, since a reading's age has to go by the same clock as its condition, and not by the device's. The question about a surprising level is an AlertDialog and not `dialog.confirm`, since its Yes has to send the form again.

## Putting it online
Stet's pages are experimental.

For a hosting service, run `stet release --verify --target x86_64-linux-gnu` and then `stet deploy docker`, which adds a Dockerfile and out/backup. Ship everything in out/, and give it these settings. `stet doc DEPLOY BACKUPS` has the rest.
- HOST=0.0.0.0 serves other machines, and PORT is 8080 by default. HOSTS lists the names that people call it by, separated by commas, such as notes.example.com or a router's nas.lan or nas.fritz.box. The server refuses any other, apart from an address or a local name such as localhost.
- STET_BEHIND_PROXY=https says that a proxy in front of it handles TLS. With no proxy, as on a local network, set it to `none`. Passwords and cookies then travel unencrypted.
- DATA is the folder that it saves in, which has to be on a disk that lasts. After the first start, set DATA_THERE=1, so that it won't start empty if that disk is missing. Back it up with `out/backup --from FOLDER --to NEW_FOLDER`, and never with cp. A release from before past floods were added can't open data that has them.
- ADMIN_EMAIL and ADMIN_PASSWORD add an admin. Use an address that's yours, since its mail can reset the password. If no admin can sign in, a new address adds another.
- SMTP is the mail relay's HOST:PORT, and SMTP_LOGIN is user:password@HOST if it needs a login. MAIL_FROM is the sender's address, and SITE_URL is where a mail's links lead.
