# The Crest Is Coming

A river watchers' board for a Bangladeshi river. Volunteers type in levels from painted gauges. When a gauge rises and then falls, the board shows when that peak should reach each gauge below. The duty officer gets a list of who to phone, led by silent gauges whose peak is near, and publishes short notices for visitors. NOTES.md has the rules.

## Starting it
It's written in Stet, and needs Node 22.15 or later to build and test.

    ADMIN_EMAIL=you@example.com ADMIN_PASSWORD=a-long-password stet run --watch

Open http://127.0.0.1:8081 and sign in. List the gauges under Gauges, invite volunteers and officers under People, and give each gauge its volunteers. `stet run` prints the mail that it would send. An admin is an officer who also gives out roles, and admins can demote or disable each other.

To check a change, run `stet prove --thorough` and `stet test --thorough --scripts`.

## What's proved, and what's only tested
Proved for every change that the server can save, and checked again as each is saved:
- Volunteers report only their own gauges, in their own name, and no reading is dated in the future.
- A reading is never altered, and only its reporter or an officer removes it.
- Only an officer changes the gauges or their volunteers, notes a call, or publishes or takes down a notice.
- Only its owner or an officer changes a phone number.

Proved for the function that decides:
- Every peak has a real, lower reading that was observed before it, and another after it. Among readings in time order, none that's higher than both its neighbors is missed. Which of those are then set aside as ripples is only tested.
- A peak is only expected below where it was seen, exactly the travel time later. It isn't dropped before it's due unless a gauge on the way has had a peak of its own. Whether that was the same peak is only tested.
- A gauge's condition is unknown exactly when it's overdue or has never been read. One that was last read at or over its danger mark is never below or near danger.
- Every gauge that's overdue or has a peak near is on the call list, and no other is. Those that are both come before all the rest. The remaining order and the reasons are only tested, and so is giving that function every gauge and the time now, with or without a connection.
- A saved phone number is only opened for its owner or an officer.

Everything else is only tested. That includes fetching the readings, travel times and user that those functions are given, editing the travel times, who sees a reporter's name, and all that the page shows, with its clock. Nothing checks that a volunteer read the gauge correctly, or that the river keeps to its usual travel times.

## Finding your way
- src/ is the server. Start with state.stet, which has the saved data and its rules, and access.stet. peaks.stet and forecast.stet follow the flood, and board.stet puts them together.
- share/ is used by both sides. condition.stet decides when a gauge is unknown.
- site/src/ is the page, with a file for each screen. urgency.stet picks and orders the call list.
- src/flood.tests sets up a whole river in flood, for tests and screenshots.

The page uses Stet's look, data table, dialogs, toasts, MultiSelect and icons. It leaves out extra/sortable, since a gauge's place follows from a travel time, which a drag can't give. It also leaves out widgets/relative_time, since a reading's age has to go by the same clock as its condition, and not by the device's.

## Putting it online
Stet's pages are experimental.

For a hosting service, run `stet release --verify --target x86_64-linux-gnu` and then `stet deploy docker`, which adds a Dockerfile and out/backup. Ship everything in out/, and give it these settings. `stet doc DEPLOY BACKUPS` has the rest.
- HOST=0.0.0.0 serves other machines, and PORT is 8080 by default. HOSTS lists the names that people call it by, separated by commas, such as notes.example.com or a router's nas.lan or nas.fritz.box. The server refuses any other, apart from an address or a local name such as localhost.
- STET_BEHIND_PROXY=https says that a proxy in front of it handles TLS. With no proxy, as on a local network, set it to `none`. Passwords and cookies then travel unencrypted.
- DATA is the folder that it saves in, which has to be on a disk that lasts. After the first start, set DATA_THERE=1, so that it won't start empty if that disk is missing. Back it up with `out/backup --from FOLDER --to NEW_FOLDER`, and never with cp.
- ADMIN_EMAIL and ADMIN_PASSWORD add an admin. Use an address that's yours, since its mail can reset the password. If no admin can sign in, a new address adds another.
- SMTP is the mail relay's HOST:PORT, and SMTP_LOGIN is user:password@HOST if it needs a login. MAIL_FROM is the sender's address, and SITE_URL is where a mail's links lead.
