# The Crest Is Coming

A river watchers' board for a Bangladeshi river. Volunteers type in levels from painted gauges, and each gauge says whether its water is rising or falling. When a gauge rises and then falls, the board shows when that peak should reach each gauge below, and about how high it will be there, going by the past floods that officers have recorded. The duty officer gets a list of who to phone, led by silent gauges whose peak is near, and publishes short notices for visitors. NOTES.md has the rules.

## What it can miss
The water can go higher than an estimate, as with local rain or a tributary. Where no past flood has a level at both gauges, an estimate rests only on their danger marks, which is rougher still.

"Rising", "Falling" and "Steady" compare just two readings, which are 3 to 48 hours apart. The water may have turned between them, so a gauge that has begun to rise again can still be called falling, and count towards "The river is falling at every gauge".

The board is for rivers that a peak travels in 13 days or less, from the top gauge to the bottom one. On a slower one, a warning can end too soon, even before its peak is due.

Readings can't always show which wave is which, and the rules for that are kept simple:
- One reading within 6 hours of when a peak was due counts as watching. If the gauge then misses the crest, its next peak can still be taken for it, and put off the warning further down by up to a day, or longer after a flat top. A gauge that wasn't watching errs the other way, and those below may be told of one crest twice.
- An early fall of 10 cm, or any fall once the peak is due, still ends a gauge's warning, though the real crest may be yet to come. The warning returns once the gauge reads higher.
- The gauges further down go by an early dip of even 1 cm. They're then given too early a time, and a height that can be far too low, until that gauge reads higher.
- A higher reading from before a gap of 48 hours or less can still make a crest a ripple, which isn't announced. A longer gap can have one crest announced twice.
- A crest needs a lower reading before it. If the first reading after a gap is the top, and is lower than the last one before the gap, nothing is announced. If the two are the same, they make one flat top, which is dated from before the gap.

A gauge can be reported once a minute, and a week of such readings can make the board slow. With 25 gauges read hourly, the server answers in a few milliseconds. If one of them zigzags every minute for a week, it takes 2 to 3 seconds and sends 21 MB. An officer can withdraw those readings one at a time, or remove the gauge.

## Starting it
It's written in Stet, and needs Node 22.15 or later to build and test.

    ADMIN_EMAIL=you@example.com ADMIN_PASSWORD=a-long-password stet run --watch

Open http://127.0.0.1:8081 and sign in. List the gauges and any past floods under Gauges, invite volunteers and officers under People, and give each gauge its volunteers. `stet run` prints the mail that it would send. An admin is an officer who also gives out roles, and admins can demote or disable each other.

To check a change, run `stet prove --thorough` and `stet test --thorough --scripts`.

## What's proved, and what's only tested
Proved for every change that the server can save, and checked again as each is saved:
- Volunteers report only their own gauges, in their own name. A reading is dated to the minute, within the last week and never in the future, and its gauge is on the list.
- A reading is never altered, and only its reporter or an officer removes it.
- Only an officer changes the gauges, their volunteers or the past floods, notes a call, or publishes or takes down a notice.
- A notice is in its author's name and ends within 72 hours. The only edit is to end it sooner.
- Only its owner or an officer changes a phone number.

Proved of what the server sends, from the saved rows:
- The board has every gauge, from the top of the river down, with its own danger mark, time limit and newest reading by time of observation. A gauge's own page, a volunteer's gauges and the officer's roster are sent the same. The roster has every gauge, each with just its own volunteers.
- The peaks that are followed are exactly the rises and falls in the last 14 days that aren't ripples, whether their tops are flat or not. Each has a saved, lower reading that was observed after it.
- Each is expected at every gauge below and at none above, exactly the saved travel time later. It's listed until that gauge's own peak ends the wait, or one on the way has seen it pass, as NOTES.md defines those, or until it's a day overdue. The peak that takes its place is always a later one, and never one that came by the time that an earlier peak was due. Gauges on the way that have only seen later waves can't take its warning away, and one peak there never takes the place of two from the same gauge.
- Within those 14 days, no reading from beyond a gap of over 48 hours can hide the highest water on this side of it. If that has a lower reading before and after it on the same side, a peak of that height is followed.
- A gauge on the way that has no reading within 6 hours of when a peak was due there can't end or put off that peak's warning further down, unless it had an early peak of its own and hasn't topped it.
- A gauge's own readings can't end its warning unless they show a fall of 10 cm, or a smaller fall that was read at or after the time that the peak was due.
- A reading from the last 14 days that the water rose to, and that's the highest of all its gauge's readings, is announced at every gauge below once a lower one follows it. That lasts until a day after it's due, unless a gauge on the way has been read at least half the travel time later, and has since fallen and not topped that.
- Each estimate is worked as NOTES.md says, from the peak, the saved floods that have a level at both gauges or else their danger marks, and the waiting gauge's newest reading. The rules above, for which peaks are expected and when, make no use of it.
- With all else the same, a higher peak never gives a lower estimate. One that's at least as high as a past flood was at its source never gets an estimate under that flood's level at the waiting gauge.
- At any time from a peak's top on, its estimate isn't under the level that was sent with it for the waiting gauge, unless that gauge is by then unknown.
- A gauge's rise or fall is from the latest of its own readings that's 3 to 48 hours older than its newest, and it has none only if there's no such reading. It counts as rising or falling exactly when that's 3 cm or more. The rules for peaks, estimates and the call list make no use of it.
- None of the app's queries that a visitor or a volunteer can call depends on someone else's phone number, or on a note of a call. src/privacy.stet lists those queries by hand. Only a gauge's volunteers and the officers get a reporter's name on its page.

Proved of the route that does it:
- A confirmed reading from a gauge's volunteer or an officer is accepted, if it's from the last week and its minute is free. It's saved with the level and the minute that were sent.
- Adding or moving a gauge puts it where the officer said. Neither that, nor editing or removing one, moves any other. Changing a travel time moves that gauge and all below it by the same amount.

Proved of the functions that the page calls:
- A gauge's condition is unknown exactly when it's overdue or has never been read. Otherwise it's above, near or below danger as NOTES.md says.
- Every gauge that's overdue or has a peak near is on the call list once, and no other is. Each has the right reason, and the whole list is in the order that NOTES.md gives.
- A level or an estimate is to be left out exactly when its gauge is unknown and it's under the danger mark. That each screen obeys this is only tested.
- A gauge's rising or falling line is to be left out exactly when the gauge is unknown and wasn't rising. That each screen obeys this, and the line's words and arrow, are only tested.
- The river counts as falling at every gauge exactly when each has a reading that isn't overdue, is under its danger mark, and has fallen 3 cm or more. That the headline then says so, unless a peak is expected, is only tested.
- If any serious peak is still to come or under 3 hours past due, the headline takes the earliest of them. Its choice when there's none is only tested.
- A summary never leaves out a peak whose estimate is higher than all of those that it gives. Which others it gives is only tested.

These don't promise that every real crest is announced. The rules for ripples and for matching peaks can still drop or delay one, as "What it can miss" shows.

The proofs take the store's and the sign-in library's word for what they do, such as who the user is. They say nothing of a call that panics, or of rows that an earlier release saved.

Checked only as the server runs: no two gauges are in the same place, which the proof that a warning gives way to a later peak takes for granted, and no past flood has a level at a gauge that isn't on the list. The library refuses the officer's routes to anyone else. That each of them asks it to is tested, with a request that works, for a visitor, volunteers, and someone who has been demoted or disabled.

Everything else is only tested. That includes:
- All that the page shows, its clock, and giving those functions the gauges and the time, with or without a connection.
- The time that the page sends with a reading, including one that has had to wait.
- The readings and peaks on a chart, and the numbers, their links and the notes of calls on the roster.
- That a past flood is saved as it was typed, the limits of 20 floods and 10 m, and that changing the gauges loses no level but a removed gauge's.
- Asking about a surprising level, which notices are up, unique names, and accounts and roles.
- That no write gives away a secret, and that outsiders can't tell an email address or who wrote a notice.

The generated tests can't use a mailed link, edit a past flood, or try a leaver's old ids, and `stet test` says so. Scenes in src/reset.tests, src/past_floods.tests and src/access.tests cover those. Nothing checks that a volunteer read the gauge correctly, or that the river keeps to its usual travel times.

## Finding your way
- src/ is the server. Start with state.stet, which has the saved data and its rules, and access.stet. peaks.stet and forecast.stet follow the flood, estimating.stet works out its height, trends.stet finds each gauge's rise or fall, and board.stet puts them together. board_promises.stet says what that comes to for someone downstream.
- share/ is used by both sides. condition.stet decides when a gauge is unknown, and trend.stet when it's called rising or falling.
- site/src/ is the page, with a file for each screen. urgency.stet picks and orders the call list.
- src/flood.tests sets up a whole river in flood, for tests and screenshots.

The page uses Stet's look, data table, dialogs, toasts, MultiSelect and icons. It leaves out extra/sortable, since a gauge's place follows from a travel time, which a drag can't give. It also leaves out widgets/relative_time, since a reading's age has to go by the same clock as its condition, and not by the device's.

## Putting it online
Stet's pages are experimental.

For a hosting service, run `stet release --verify --target x86_64-linux-gnu` and then `stet deploy docker`, which adds a Dockerfile and out/backup. Ship everything in out/, and give it these settings. `stet doc DEPLOY BACKUPS` has the rest.
- HOST=0.0.0.0 serves other machines, and PORT is 8080 by default. HOSTS lists the names that people call it by, separated by commas, such as notes.example.com or a router's nas.lan or nas.fritz.box. The server refuses any other, apart from an address or a local name such as localhost.
- STET_BEHIND_PROXY=https says that a proxy in front of it handles TLS. With no proxy, as on a local network, set it to `none`. Passwords and cookies then travel unencrypted.
- DATA is the folder that it saves in, which has to be on a disk that lasts. After the first start, set DATA_THERE=1, so that it won't start empty if that disk is missing. Back it up with `out/backup --from FOLDER --to NEW_FOLDER`, and never with cp. A release from before past floods were added can't open data that has them.
- ADMIN_EMAIL and ADMIN_PASSWORD add an admin. Use an address that's yours, since its mail can reset the password. If no admin can sign in, a new address adds another.
- SMTP is the mail relay's HOST:PORT, and SMTP_LOGIN is user:password@HOST if it needs a login. MAIL_FROM is the sender's address, and SITE_URL is where a mail's links lead.
