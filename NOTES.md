# Notes

## Rules that always hold
Nobody sees or does more than this table gives them:

| | Sees | Does |
|-|-|-|
| A visitor | The board, each gauge's readings, and the current notices | Nothing but join or sign in |
| A volunteer | The same, their own phone number, and who reported at their own gauges | Reports their own gauges, withdraws their own readings there, and changes their own phone number |
| A duty officer | Everything, with the call list, the past floods and people's phone numbers | Changes the gauges, who reads them and the past floods, enters or withdraws any reading, notes calls, publishes and takes down notices, changes phone numbers, and invites or disables volunteers |
| An admin | What an officer sees | What an officer does, and gives out roles |

1. A reading is in the name of whoever sent it, even an officer who took it by phone. It's never dated in the future, and never altered once it's saved.
2. Readings count in the order in which they were observed, whenever they were typed in.
3. An overdue gauge is shown as unknown and never as safe, whatever is estimated for it. So is one that has never been read.
4. A gauge is called rising or falling only if its own readings show that, by 3 cm or more. It's never called falling or steady when its newest reading is 10 cm or more over one from the 3 hours before it.
5. A peak is recognized only after a lower reading follows it. It's expected at each gauge below after the usual travel time, and never at a gauge above.
6. A warning from a peak that was near danger or above is never lost just because its gauge later reads higher.
7. A gauge's own readings only end its warning once it has read at least 10 cm under its top, or has read under it at or after the time that the awaited peak was due. Until then, its peak doesn't end that warning further down either.
8. A gauge that wasn't *watching* for a peak never puts off that peak's warning further down. It was watching if it has a reading within 6 hours of when the peak was due there, before or after. Exactly 6 hours is within.
9. With all else the same, a higher peak never gives a lower estimate.
10. No estimate is under the level that the board shows for its gauge now. An unknown gauge has no such level, even if the board says how high it was when it was last read.
11. The call list is led by the gauges whose peak is near and whose reading is overdue. No overdue gauge is left off it.
12. A page that has lost its connection keeps to these rules and to those below, however far it had loaded. It goes by what it last heard and by the time now, so gauges become unknown, join the call list with their volunteers' numbers and move on it, and notices end. A peak or a note of a call that it already had may stay. It says that it's out of date, and catches up when the connection returns.

## Other rules
Time:
- Every time is Bangladesh's, whatever the device's zone.
- A page asks the server the time each minute, and counts on from the last answer, so it can be about a minute behind. Setting the device's clock back doesn't take the page's back, but setting it forward counts as time passing, until the next answer.
- The board, a gauge's page, a volunteer's page, the call list and the notices say only "Loading…" until the page has had such an answer within 30 seconds of asking. It keeps asking.

Readings:
- A level is in metres, to the centimetre. One at the danger mark counts as above danger, and one within 50 cm under it as near danger.
- A gauge is overdue after a time that the officer sets for each one, which starts at 6 hours.
- A reading is dated to the minute, and can be up to a week old. A gauge has one for each minute. The same level again is ignored, and a different one is refused until the first is withdrawn.
- A level that's over 1 m from the nearest reading in time has to be confirmed. So does a first reading that's over 10 m from the danger mark. Once it has been confirmed and saved, the page says only that it's saved.
- A level that was "read just now" is dated from the first press of Send, however long it then takes to confirm. If it can't be sent, or is questioned, the form changes to "Read earlier" with that time filled in, ready for a correction or another try. "Read just now" can still be chosen for a new reading.
- The Day under "Read earlier" starts as the day on which that was chosen, and stays until the person changes it.

A gauge's summary:
- It's on the board, the call list, the gauge's own page and its volunteers' page.
- It follows a new, late or withdrawn reading at once, and any change to the past floods or the danger marks.
- It gives the times of two of the gauge's expected peaks, and always that of the next one to come. If another has a higher estimate than both, shown or not, it gives the highest as well, and the sooner on a tie. They're in order of time. The gauge's own page lists them all.
- While the gauge is unknown, it leaves out its old level, that of its last peak and any estimate, unless that figure is at or over the danger mark. A peak's time stays. It also leaves out "Falling" and "Steady", whatever the level was. "Rising" stays, however old it is.
- The gauge's chart and its table still have every reading, and the table has the newest 500.

Rising or falling:
- A summary has a line that compares the gauge's newest reading with the latest one that was observed at least 3 hours before that. There's no line if there's no such reading, or it's over 48 hours older.
- The line is "Rising: up 12 cm since today at 12:00" or "Falling: down 1.20 m since yesterday at 18:00", with an arrow, if the change is as large as rule 4 asks. Otherwise it's "Steady since today at 12:00". The time is the earlier reading's.
- Where the line would say "Falling" or "Steady", but the newest reading is 10 cm or more over the lowest between the two, it says "Rising". It's then measured from that lowest one, or from the latest of them on a tie, and counts as rising everywhere.

Peaks and ripples:
- A rise and fall of one centimetre is a peak, unless it's a *ripple*: a top with higher water before or after it, and no dip of 10 cm between. Of two tops at the same height with no such dip, the second is the ripple.
- If a top was near danger or above, later and higher water only makes it a ripple once a lower reading has followed that water. Any other top is announced until the higher reading comes.
- A gap of over 48 hours between two readings in a row counts as such a dip, on either side of the top, or in the middle of a flat one. A peak still needs a lower reading before it and after it.
- A flat top is one peak, which goes by its first reading unless a rule names its end. Peaks are looked for in the last 14 days.

When a warning ends:
- A peak has passed a lower gauge once that has had a peak of its own, and hasn't read higher since. Its own doesn't count if it came in under half the usual time, or if it came early and an earlier peak fits it at least as well.
- That ends the gauge's own warning when rule 7 allows. Until then, the gauges further down list both peaks.
- After that they go by the lower gauge's peak, unless it missed the first. It did if each of its own peaks that counts came over a day late, came late and fits a later peak better, or came late when the gauge wasn't watching. Those further down then list both, as they do for two peaks that merge on the way.
- For a peak that was near danger or above, a low top behind it still counts as such a later peak while the water that made it a ripple hasn't fallen.
- A peak that a gauge saw early counts whether it was watching or not. But if a gauge that wasn't watching has since topped its early peak, those further down keep the first warning too.
- A peak that was seen to pass comes back if the river there rises over it, until the higher water has peaked. It's then listed twice further down. A second warning is better than none.
- A peak that nobody has seen arrive is still listed for 24 hours after it was due, counted from the end of a flat top.

Past floods:
- There are up to 20. Each has its own name of up to 40 characters, and its crest level at any of the gauges, or at none.
- A level that's typed in over 10 m from its gauge's danger mark is refused. One that's already saved stays if the mark is changed, and doesn't stop the rest of its flood from being edited.

Estimates:
- Each expected peak has a height at the waiting gauge. It's worked from the peak's level at its source, and the past floods that have a level at both. Gauges between them play no part.
- With no such flood, it's as far above or below the danger mark as it was at the source.
- Between two floods' levels at the source, it's on the straight line between their levels at the waiting gauge, rounded up to the centimetre. At or beyond the highest or lowest, it differs from that flood by as much as it did at the source.
- At the waiting gauge, each flood counts as the highest level there of any of these floods that was no higher at the source.
- Last, it's raised to the waiting gauge's newest reading if that's higher, unless that's from over 48 hours before the peak's top.
- It's written wherever the peak's time is, and is left out at an unknown gauge as it is from the summary. One at or over the danger mark is bold and has a warning sign.
- If the source has since read higher, "Higher water is behind it" is added, even where the estimate is left out. The headline has its own words for that.
- A gauge's own page says whether each estimate that it shows rests on past floods or only on danger marks. Being raised to the newest reading doesn't change which.
- A peak is *serious* at a gauge if its estimate there is no more than 50 cm under the danger mark, whether it's shown or not.

The board's headline:
- It's the earliest serious arrival that's still to come or under 3 hours past due. With none, it's the earliest such arrival of any height, or else the one that was due last.
- It's "The river is falling at every gauge" when no peak is expected, no gauge is above danger or unknown, and every gauge is falling. It then doesn't say that the river may still be rising.

The call list:
- A peak is near from 12 hours before it's due.
- Its order is: overdue with a peak near, overdue and last seen above danger, overdue, and then read recently with a peak near. Within each, gauges that expect a serious peak go first, by which has the sooner one, near or not. For ties and the other gauges, the sooner peak of any height goes first, and then the older reading. Peaks that are already due count alike, and a gauge that's never been read counts as the oldest.
- A gauge with no volunteer is listed too.
- A note of a call shows for 6 hours, and doesn't change the order.
- It says that nobody needs a call only while no gauge is overdue and no peak is near one.

Gauges, people and notices:
- No two gauges have the same name or the same place. Adding, moving or removing one leaves the travel times between the others as they were.
- Removing a gauge deletes its readings and its levels in past floods. Moving one keeps them.
- The screens are in English. Names and notices can be in any script.
- Anyone with an email address can join, as a volunteer with no gauges. Every account needs one. Disabling someone takes them off their gauges, and enabling them doesn't give those back.
- A notice has up to 280 characters, can't be edited, and ends by itself within 72 hours. Warnings are shown before updates. Visitors aren't told which officer wrote one.
