# Notes

## Open questions
- **How small a rise and fall is a peak?** The brief sets no least size, so one centimetre counts. A ripple can then be announced as a peak. That seemed better than missing a real one.
- **When is a gauge overdue?** The brief doesn't say. The officer sets it for each gauge, and it starts at 6 hours.
- **When is a peak near?** From 12 hours before it's due.
- **May the officer enter a reading?** Yes, for any gauge, since a phone call is how a silent gauge gets read. It's saved in the officer's name.

## Rules that always hold
Who may do what:

| | Sees | Does |
|-|-|-|
| A visitor | The board, each gauge's readings, and the current notices | Nothing but join or sign in |
| A volunteer | The same, and who reported at their own gauges | Reports their own gauges, withdraws their own readings there, and keeps their phone number |
| A duty officer | Everything, with the call list and people's phone numbers | Lists the gauges, gives them to volunteers, enters or withdraws any reading, notes calls, publishes notices, and invites or disables volunteers |
| An admin | What an officer sees | What an officer does, and gives out roles |

1. A peak is recognized only after a lower reading follows it.
2. Readings count in the order in which they were observed, whenever they were typed in.
3. A peak is expected at each gauge below after the usual travel time, and never at a gauge above.
4. An overdue gauge is shown as unknown and never as safe. So is one that has never been read. That holds on a page that has lost its connection too.
5. The call list is led by the gauges whose peak is near and whose reading is overdue. No overdue gauge is left off it.
6. Volunteers report only their own gauges, and nobody reports in someone else's name.
7. No reading is dated in the future.
8. A saved reading is never altered. Only the volunteer who reported it, or an officer, can withdraw it.
9. Only an officer publishes or takes down a notice.
10. Only an officer changes the gauges, or who reads them.
11. A phone number is seen and changed only by its owner and the officers.
