# Reviews

## 2027-01-09, at 1951240
Five bugs, all in sending a reading, and all in code that's only tested. No proved rule was found to be false.

The cases use the tests' river: Noonkhawa (danger mark 26.05 m), Chilmari (23.25 m) 8 hours below it, and Bahadurabad (19.05 m) 14 hours further on. They start at 15:00 on 1 March.

### What was tried
- In scenes: lost, late and repeated sends, with reloads, Back and a sleeping phone. Bengali digits and odd levels. Two questions at once, a demoted officer's open page, and each gap that README.md names in the rules for peaks and falling water. Five open screens matched freshly opened ones through 200 random changes to gauges and readings.
- On the built server: a stranger, callers racing for one minute or one place, extreme dates, the longest notice, one Bengali name spelled two ways, and a kill and restart. With 25 gauges read hourly and 20 floods, the board took 7 ms.
- In Chromium: pictures of the board and the call list, and a page that was frozen for 5 minutes while the server went away. Its gauge was rightly unknown when it woke.

### Bugs, worst first
Each starts with Chilmari's volunteer on /report. Its only reading is 23.00 m at 12:00.

1. **A level that's corrected after the question is saved as newer than it is.**
   - Input: at 15:00, type 32.60 and press Send. Leave "Is 32.60 m right?" open for 7 hours. Press "Let me correct it", type 22.60 and press Send.
   - Right: the reading is dated 15:00, and Chilmari stays Unknown. NOTES.md dates a level "from the first press of Send, however long it then takes to confirm", and rule 4 never shows an overdue gauge as safe. "Yes, save it" does keep 15:00.
   - Got: 22.60 m at 22:00, with no warning, and Chilmari goes from Unknown to "Below danger". The same happens to an unchanged level: send 21.60, press Escape at the question, and send and confirm it 7 hours later.

2. **The day of an earlier reading changes by itself at midnight.**
   - Input: at 21:00, type 22.60, press "Read earlier" and enter 06:00. Day shows 1 March. Press Send at 07:00 the next morning.
   - Right: it's saved as 1 March at 06:00, which is what the form said when it was filled in, and Chilmari stays Unknown.
   - Got: Day has turned to 2 March. A level that's 25 hours old is saved as 1 hour old, and Chilmari is "Below danger". A form that's filled in at 23:58 for 18:00, and sent at 00:01, is refused with "That time hasn't come yet".

3. **A new reading is dropped as a repeat of one from hours before.**
   - Input: send 23.40 at 15:00 with its replies lost (`:lost_reply(99)`), until the form says "This may or may not have been saved". It was saved. Restore the network. At 22:00 the water is at the same height, so press "Read just now", type 23.40 and press Send.
   - Right: a second reading at 22:00, and Chilmari is "Above danger". NOTES.md only ignores the same level for the same minute.
   - Got: the form clears and nothing is saved, with "That was the same as your earlier try, so it's been saved only once". Chilmari stays Unknown. With 23.60, the level stays in the form, which says "Your earlier try was saved, so this one wasn't sent".

4. **Confirming a surprising level says that it may not have been saved.**
   - Input: on a good connection, type 24.60, press Send, and press "Yes, save it".
   - Right: just "Saved 24.60 m for Chilmari", since it was saved.
   - Got: that, and beside it "This page has changed, and your text may not have been saved. You had typed: “24.60”". The false message is still there 10 minutes later, and invites sending an old level again as a new one. It happened on every confirmation whose screen was read, in Chromium too, and in the officer's dialog on /calls.

5. **A "just now" level that's held up in the network is dated from when it arrives.**
   - Input: send 22.60 at 15:00 with `:late_request(10m)`, and go offline straight away for 11 minutes.
   - Right: it's dated 15:00, the first press of Send, as NOTES.md says.
   - Got: 15:10. Held for 55 minutes, it's 15:55. Held for 2 hours, it isn't saved, and the form keeps it.

### For the owner to decide
Each of these follows README.md or NOTES.md, and could hurt someone. The worst is first.

1. **Should the headline say "The river is falling at every gauge" on so little?** People may go home on it. In both of these cases the other gauges are falling, that's the headline, and the call list says that nobody needs a call.
   - Chilmari read 23.24 m yesterday at 09:00, and today 22.00 m at 13:00, 22.60 m at 14:00 and 23.20 m at 15:00. It has risen 1.20 m in 2 hours and is 5 cm under its mark, but shows "Falling: down 4 cm".
   - Noonkhawa read 27.00 m at 11:00 and 26.00 m at 15:00, and before that either nothing or 27.10 m five days ago. No peak is announced, though water 95 cm over the mark is due at Chilmari at 19:00.
2. **Should a warning vanish because the water rose?** Noonkhawa read 26.50 m at 05:00, 27.00 m at 08:00 and 26.95 m at 09:00. Chilmari is told of 24.20 m at 16:00. A reading of 27.01 m from 10:00 makes that peak a ripple, so both gauges below say "No peak is being followed", and Chilmari leaves the call list. Nothing returns until Noonkhawa reads lower. "What it can miss" doesn't list this.
3. **Should a small peak on the way replace a flood's warning?** Noonkhawa crested at 27.00 m, which gives Bahadurabad 20.00 m, 95 cm over its mark. The last ticket leaves the first case for later.
   - The crest was at 09:00. Chilmari read 22.00 m at 11:00, 22.10 m at 13:00 and 22.09 m at 14:00. Bahadurabad is told of 18.00 m at 03:00, in place of 20.00 m at 07:00.
   - With 22.00 m at 14:00, Chilmari's own warning of 24.20 m ends too, 2 hours before it's due, and no gauge is warned of the crest.
   - The crest was yesterday at 18:00. Chilmari read 22.00 m at 20:00, was silent, and read 22.60 m at 13:00 and 22.50 m at 15:00. It counts as watching, so Bahadurabad is told of 18.40 m tomorrow at 03:00, when the crest is due there in an hour.
4. **Should a reading from before a silence hide or backdate a crest?**
   - Noonkhawa rose to 26.70 m 50 hours ago, and today read 26.55 m at 07:00, 26.62 m at 11:00 and 26.40 m at 15:00. That crest is 57 cm over the mark, and isn't announced.
   - It rose to 27.00 m five days ago, and next read 27.00 m today at 11:00 and 26.00 m at 15:00. Chilmari is told that the peak was due 4 days ago, and not at 19:00.
5. **Should a failed send's time still be filled in for a different level?** A send of 22.60 fails at 15:00. At 22:00 the volunteer types a new level, 23.60, over it, and misses that the form says "Read earlier". It's saved as 15:00.
6. **Should the headline give an unknown gauge's low level?** With all three gauges unknown, it says "It passed Noonkhawa today at 07:00, 1.85 m below the danger mark", though the summaries leave out that level and its estimates.
7. **Should a river of over 13 days be refused?** Two stretches of 200 hours are accepted without a word, and the last gauge's warning disappears over 2 days before its peak is due.
8. **Should one volunteer be able to slow the public board?** 10,000 zigzag readings at the top gauge were accepted in under 2 seconds, and each board then took 1.7 seconds and 21 MB. With two such gauges it took 4 seconds. An officer can only withdraw them one at a time, or remove the gauge.
