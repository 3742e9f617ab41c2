# Notes

## Open questions
There are none.

## Rules that always hold
Who may do what:

| | Sees | Does |
|-|-|-|
| A visitor | The board, each gauge's readings, and the current notices | Nothing but join or sign in |
| A volunteer | The same, and who reported at their own gauges | Reports their own gauges, withdraws their own readings there, and keeps their phone number |
| A duty officer | Everything, with the call list and people's phone numbers | Lists the gauges and the past floods, gives gauges to volunteers, enters or withdraws any reading, notes calls, publishes notices, and invites or disables volunteers |
| An admin | What an officer sees | What an officer does, and gives out roles |

1. A peak is recognized only after a lower reading follows it.
2. Readings count in the order in which they were observed, whenever they were typed in.
3. A peak that isn't a ripple is expected at each gauge below after the usual travel time, and never at a gauge above.
4. An overdue gauge is shown as unknown and never as safe. So is one that has never been read. That holds on a page that has lost its connection too, however far it had loaded.
5. The call list is led by the gauges whose peak is near and whose reading is overdue. No overdue gauge is left off it. Both hold with or without a connection.
6. Volunteers report only their own gauges, and nobody reports in someone else's name.
7. No reading is dated in the future.
8. A saved reading is never altered. Only the volunteer who reported it, or an officer, can withdraw it.
9. Only an officer publishes or takes down a notice.
10. Only an officer changes the gauges, or who reads them.
11. Only officers can get the call list. A phone number is seen and changed only by its owner and the officers.
12. A gauge that wasn't read within 6 hours of when a peak was due there never puts off that peak's warning further down.
13. No gauge's warning is ended by its own readings from before the peak was due, unless they show a fall of 10 cm.
14. With all else the same, a higher peak never gives a lower estimate.
15. No estimate is under the level that the board shows for its gauge now. An unknown gauge has no such level, even if the board says how high it was when it was last read.
16. No estimate makes an unknown gauge look safe, or changes which peaks are expected, or when.
17. Only an officer changes the past floods.
18. A gauge is called rising or falling only if its own readings show that, by 3 cm or more.
19. Whether a gauge is rising or falling changes no peak, no estimate and no gauge's place on the call list.
20. A warning from a peak that was near danger or above is never lost just because its gauge later reads higher.
21. A gauge's peak never ends a warning further down while that gauge still has the same warning itself.
22. A gauge is never called falling or steady when its newest reading is 10 cm or more over one from the 3 hours before it.

## Other rules
Readings:
- A gauge is overdue after a time that the officer sets for each one, which starts at 6 hours.
- An officer may enter a reading for any gauge, since a phone call is how a silent gauge gets read. It's saved in the officer's name.
- A level is in metres, to the centimetre. Every time is Bangladesh's, whatever the device's zone.
- A page takes the time from the server, and counts on from there when it has no connection. It can then be about a minute behind. Setting the device's clock back doesn't take the page's back, but setting it forward counts as time passing, until the connection returns.
- The board, a gauge's page, a volunteer's page, the call list and the notices say only "Loading…" until the page has asked the server the time, and had an answer within 30 seconds. It keeps asking, and it asks again each minute while it's connected.
- A reading is dated to the minute, and can be up to a week old. A gauge has one for each minute. The same level again is ignored, and a different one is refused until the first is withdrawn.
- A level that was "read just now" is dated from the first press of Send, however long it then takes to confirm. If it can't be sent, or is questioned, the form changes to "Read earlier" with that time filled in, ready for a correction or another try. "Read just now" can still be chosen for a new reading.
- The Day under "Read earlier" starts as the day on which that was chosen, and stays until the person changes it.
- A level that's over 1 m from the nearest reading in time has to be confirmed. So does a first reading that's over 10 m from the danger mark.
- Once a questioned level has been confirmed and saved, the page says only that it's saved.
- A level at the danger mark counts as above danger, and one within 50 cm under it as near danger.
- An overdue gauge's summary gives its old level, or that of its last peak, only if that was at or over the danger mark. Its chart and its table still have every reading, and the table has the newest 500.

Rising or falling:
- A gauge's summary has a line that compares its newest reading with the latest one that was observed at least 3 hours before that. It's on the board, the call list, the gauge's own page and its volunteers' page.
- A change of 3 cm or more is "Rising: up 12 cm since today at 12:00" or "Falling: down 1.20 m since yesterday at 18:00", with an arrow. Any less is "Steady since today at 12:00". The time is the earlier reading's.
- Where the line would say "Falling" or "Steady", but the newest reading is 10 cm or more over the lowest between the two, it says "Rising". It's then measured from that lowest one, or from the latest of them on a tie, and counts as rising everywhere.
- There's no line if there's no reading from at least 3 hours before the newest, or the latest of those is over 48 hours older. The line follows a new, late or withdrawn reading at once.
- While a gauge is unknown, "Falling" and "Steady" are left out, whatever its level was. "Rising" stays, however old it is.
- The headline is "The river is falling at every gauge" when no peak is expected, no gauge is above danger or unknown, and every gauge is falling. It then doesn't say that the river may still be rising.
- All of this holds with no connection too.

Peaks:
- A rise and fall of one centimetre is a peak, unless it's a ripple: a top with higher water before or after it, and no dip of 10 cm between. Of two tops at the same height with no such dip, the second is the ripple.
- If a top is no more than 50 cm under its gauge's danger mark, later and higher water only makes it a ripple once a lower reading has followed that water. Until then it's an ordinary peak. A lower wobble on a rising river is announced until a higher reading comes.
- A gap of over 48 hours between two readings in a row counts as such a dip, on either side of the top, or in the middle of a flat one. A peak still needs a lower reading before it and after it.
- A flat top is one peak, which is dated from its first reading. Peaks are looked for in the last 14 days.
- A peak has passed a lower gauge once that has had a peak of its own, and hasn't read higher since. Its own doesn't count if it came in under half the usual time, or if it came early and an earlier peak fits it at least as well. A flat top goes by its first reading here too.
- That ends the gauge's own wait only once it has since read at least 10 cm under its top, or has read under it at or after the time that the awaited peak was due.
- Until its own readings end that wait, the gauges further down keep the warning too, and list both peaks. After that they go by its sighting, unless it missed the peak. It did if it has only seen later waves: any that came over a day late, that came late and fit a later peak better, or that came late when the gauge wasn't watching. Those further down then list both, as they do for two peaks that merge on the way.
- For a peak that was near danger or above, a low top behind it still counts as such a later peak while the water that made it a ripple hasn't fallen. That keeps rule 20.
- A gauge was watching for a peak if it has a reading within 6 hours of when that was due there, before or after. Exactly 6 hours is within. A peak that it saw early counts whether it was watching or not. But if a gauge that wasn't watching has since topped its early peak, those further down keep the first warning too.
- A peak that was seen to pass comes back if the river there rises over it, until the higher water has peaked. It's then listed twice further down. A second warning is better than none.
- A peak that nobody has seen arrive is still listed for 24 hours after it was due, counted from the end of a flat top.
- A gauge's summary gives the times of two of its peaks, and always that of the next one to come. If another has a higher estimate than both, shown or not, it gives the highest as well, and the sooner on a tie. They're in order of time. Its own page lists them all.
- The board's headline is the earliest serious arrival that's still to come or under 3 hours past due. With none, it's the earliest such arrival of any height, or else the one that was due last.

Past floods:
- There are up to 20. Each has its own name of up to 40 characters, and its crest level at any of the gauges, or at none. Only officers see the list.
- A level that's typed in over 10 m from its gauge's danger mark is refused. One that's already saved stays if the mark is changed, and doesn't stop the rest of its flood from being edited.
- Removing a gauge removes its levels, and moving one keeps them.

Estimates:
- Each expected peak has a height at the waiting gauge. It's worked from the peak's level at its source, and the past floods that have a level at both. Gauges between them play no part.
- With no such flood, it's as far above or below the danger mark as it was at the source.
- Between two floods' levels at the source, it's on the straight line between their levels at the waiting gauge, rounded up to the centimetre. At or beyond the highest or lowest, it differs from that flood by as much as it did at the source.
- At the waiting gauge, each flood counts as the highest level there of any of these floods that was no higher at the source.
- Last, it's never under the waiting gauge's newest reading, unless that's from over 48 hours before the peak's top. A flat top goes by its first reading.
- It follows any change to readings, floods or danger marks at once.
- It's written wherever the peak's time is, and one at or over the danger mark is bold and has a warning sign. While a gauge is unknown, one under its mark is left out, and the time stays.
- If the source has since read higher, "Higher water is behind it" is added, even where the estimate is left out. The headline has its own words for that.
- A gauge's own page says whether each estimate that it shows rests on past floods or only on danger marks. Being raised to the newest reading doesn't change which.
- A peak is serious at a gauge if its estimate there is no more than 50 cm under the danger mark, whether it's shown or not.
- All of this holds with no connection too.

The call list:
- A peak is near from 12 hours before it's due.
- Its order is: overdue with a peak near, overdue and last seen above danger, overdue, and then read recently with a peak near. Within each, gauges that expect a serious peak go first, by which has the sooner one, near or not. For ties and the other gauges, the sooner peak of any height goes first, and then the older reading. Peaks that are already due count alike, and a gauge that's never been read counts as the oldest.
- A gauge with no volunteer is listed too.
- A note of a call shows for 6 hours, and doesn't change the order.
- With no connection, it goes by what the page last heard and by the time now. Gauges join it, with their volunteers and numbers, and the order and the reasons change, by the same rules. A peak or a note of a call that the page already had may stay. The page says that it's out of date, and catches up when the connection returns.
- It says that nobody needs a call only while no gauge is overdue and no peak is near one.

Gauges, people and notices:
- No two gauges have the same name or the same place. Adding, moving or removing one leaves the travel times between the others as they were.
- Removing a gauge deletes its readings.
- The screens are in English. Names and notices can be in any script.
- Anyone with an email address can join, as a volunteer with no gauges. Every account needs one. Disabling someone takes them off their gauges, and enabling them doesn't give those back.
- A notice has up to 280 characters, can't be edited, and ends by itself within 72 hours, even on a page with no connection. Warnings are shown before updates. Visitors aren't told which officer wrote one.
