# Reviews

## 2027-01-09, at 1951240
Five bugs, all in sending a reading, and all in code that's only tested. No proved rule was found to be false.

The cases use the tests' river: Noonkhawa (danger mark 26.05 m), Chilmari (23.25 m) 8 hours below it, and Bahadurabad (19.05 m) 14 hours further on. They start at 15:00 on 1 March.

### What was tried
- In scenes: lost, late and repeated sends, with reloads, Back and a sleeping phone. Bengali digits and odd levels. Two questions at once, a demoted officer's open page, and each gap that README.md names in the rules for peaks and falling water. Five open screens matched freshly opened ones through 200 random changes to gauges and readings.
- On the built server: a stranger, callers racing for one minute or one place, extreme dates, the longest notice, one Bengali name spelled two ways, and a kill and restart. With 25 gauges read hourly and 20 floods, the board took 7 ms.
- In Chromium: pictures of the board and the call list, and a page that was frozen for 5 minutes while the server went away. Its gauge was rightly unknown when it woke.

### Bugs, worst first
Each starts with Chilmari's volunteer on /report. Its only reading is 23.00 m at 12:00.

1. **A level that's corrected after the question is saved as newer than it is.**
   - Input: at 15:00, type 32.60 and press Send. Leave "Is 32.60 m right?" open for 7 hours. Press "Let me correct it", type 22.60 and press Send.
   - Right: the reading is dated 15:00, and Chilmari stays Unknown. NOTES.md dates a level "from the first press of Send, however long it then takes to confirm", and rule 4 never shows an overdue gauge as safe. "Yes, save it" does keep 15:00.
   - Got: 22.60 m at 22:00, with no warning, and Chilmari goes from Unknown to "Below danger". The same happens to an unchanged level: send 21.60, press Escape at the question, and send and confirm it 7 hours later.

2. **The day of an earlier reading changes by itself at midnight.**
   - Input: at 21:00, type 22.60, press "Read earlier" and enter 06:00. Day shows 1 March. Press Send at 07:00 the next morning.
   - Right: it's saved as 1 March at 06:00, which is what the form said when it was filled in, and Chilmari stays Unknown.
   - Got: Day has turned to 2 March. A level that's 25 hours old is saved as 1 hour old, and Chilmari is "Below danger". A form that's filled in at 23:58 for 18:00, and sent at 00:01, is refused with "That time hasn't come yet".

3. **A new reading is dropped as a repeat of one from hours before.**
   - Input: send 23.40 at 15:00 with its replies lost (`:lost_reply(99)`), until the form says "This may or may not have been saved". It was saved. Restore the network. At 22:00 the water is at the same height, so press "Read just now", type 23.40 and press Send.
   - Right: a second reading at 22:00, and Chilmari is "Above danger". NOTES.md only ignores the same level for the same minute.
   - Got: the form clears and nothing is saved, with "That was the same as your earlier try, so it's been saved only once". Chilmari stays Unknown. With 23.60, the level stays in the form, which says "Your earlier try was saved, so this one wasn't sent".

4. **Confirming a surprising level says that it may not have been saved.**
   - Input: on a good connection, type 24.60, press Send, and press "Yes, save it".
   - Right: just "Saved 24.60 m for Chilmari", since it was saved.
   - Got: that, and beside it "This page has changed, and your text may not have been saved. You had typed: “24.60”". The false message is still there 10 minutes later, and invites sending an old level again as a new one. It happened on every confirmation whose screen was read, in Chromium too, and in the officer's dialog on /calls.

5. **A "just now" level that's held up in the network is dated from when it arrives.**
   - Input: send 22.60 at 15:00 with `:late_request(10m)`, and go offline straight away for 11 minutes.
   - Right: it's dated 15:00, the first press of Send, as NOTES.md says.
   - Got: 15:10. Held for 55 minutes, it's 15:55. Held for 2 hours, it isn't saved, and the form keeps it.

### For the owner to decide
Each of these follows README.md or NOTES.md, and could hurt someone. The worst is first.

1. **Should the headline say "The river is falling at every gauge" on so little?** People may go home on it. In both of these cases the other gauges are falling, that's the headline, and the call list says that nobody needs a call.
   - Chilmari read 23.24 m yesterday at 09:00, and today 22.00 m at 13:00, 22.60 m at 14:00 and 23.20 m at 15:00. It has risen 1.20 m in 2 hours and is 5 cm under its mark, but shows "Falling: down 4 cm".
   - Noonkhawa read 27.00 m at 11:00 and 26.00 m at 15:00, and before that either nothing or 27.10 m five days ago. No peak is announced, though water 95 cm over the mark is due at Chilmari at 19:00.
2. **Should a warning vanish because the water rose?** Noonkhawa read 26.50 m at 05:00, 27.00 m at 08:00 and 26.95 m at 09:00. Chilmari is told of 24.20 m at 16:00. A reading of 27.01 m from 10:00 makes that peak a ripple, so both gauges below say "No peak is being followed", and Chilmari leaves the call list. Nothing returns until Noonkhawa reads lower. "What it can miss" doesn't list this.
3. **Should a small peak on the way replace a flood's warning?** Noonkhawa crested at 27.00 m, which gives Bahadurabad 20.00 m, 95 cm over its mark. The last ticket leaves the first case for later.
   - The crest was at 09:00. Chilmari read 22.00 m at 11:00, 22.10 m at 13:00 and 22.09 m at 14:00. Bahadurabad is told of 18.00 m at 03:00, in place of 20.00 m at 07:00.
   - With 22.00 m at 14:00, Chilmari's own warning of 24.20 m ends too, 2 hours before it's due, and no gauge is warned of the crest.
   - The crest was yesterday at 18:00. Chilmari read 22.00 m at 20:00, was silent, and read 22.60 m at 13:00 and 22.50 m at 15:00. It counts as watching, so Bahadurabad is told of 18.40 m tomorrow at 03:00, when the crest is due there in an hour.
4. **Should a reading from before a silence hide or backdate a crest?**
   - Noonkhawa rose to 26.70 m 50 hours ago, and today read 26.55 m at 07:00, 26.62 m at 11:00 and 26.40 m at 15:00. That crest is 57 cm over the mark, and isn't announced.
   - It rose to 27.00 m five days ago, and next read 27.00 m today at 11:00 and 26.00 m at 15:00. Chilmari is told that the peak was due 4 days ago, and not at 19:00.
5. **Should a failed send's time still be filled in for a different level?** A send of 22.60 fails at 15:00. At 22:00 the volunteer types a new level, 23.60, over it, and misses that the form says "Read earlier". It's saved as 15:00.
6. **Should the headline give an unknown gauge's low level?** With all three gauges unknown, it says "It passed Noonkhawa today at 07:00, 1.85 m below the danger mark", though the summaries leave out that level and its estimates.
7. **Should a river of over 13 days be refused?** Two stretches of 200 hours are accepted without a word, and the last gauge's warning disappears over 2 days before its peak is due.
8. **Should one volunteer be able to slow the public board?** 10,000 zigzag readings at the top gauge were accepted in under 2 seconds, and each board then took 1.7 seconds and 21 MB. With two such gauges it took 4 seconds. An officer can only withdraw them one at a time, or remove the gauge.

## 2027-01-09, second review, at 4b5d78d
Five more bugs, of which the first two give wrong flood information. All are in code that's only tested. The program hasn't changed since the review above, whose bugs and questions are still open.

The cases use the same river and start at the same time, unless they say otherwise.

### What was tried
This review looked at loading a page, the officer's screens, accounts and the saved data.
- In Chromium, on the built server: a connection that drops or stalls while the page is loading, a browser that's stopped for 6 minutes, and seven screens at phone width with 25 gauges and long names.
- In scenes: adding, moving and editing gauges and floods while another officer changes them, odd travel times, names and phone numbers, and two volunteers with one name. Withdrawing a reading while its list changes, a notice through a reload and lost replies, invitations that are repeated or disabled, an expired session, and random steps on the officer's screens.
- On the built server: a mailed link's address, an ADMIN_EMAIL that a volunteer already has, and removing a gauge with about 10,000 readings, which took 30 ms. With its data file cut short, altered or missing, it rightly refused to start.

### Bugs, worst first
1. **A page that loses its connection while it's loading shows an overdue gauge as "Below danger".**
   - Input: on the built server, list only Chilmari, overdue after 1 hour. It read 22.40 m 4 hours ago and 22.30 m 57 minutes ago. Open / in Chromium through a proxy that passes the document, and then answers nothing more. Wait 7 minutes. A plain scene won't show this, since its server doesn't draw the first screen.
   - Right: Chilmari is Unknown, or no condition is shown. Rule 4 "holds on a page that has lost its connection too". A page that was cut off after it had loaded did say Unknown.
   - Got: "The river is falling at every gauge", "Below danger" and "22.30 m 57 min ago", with no warning. It looks complete, and nothing on it had changed. The gauge's own page and /report do the same. If the requests fail at once, it also says "This page did not load fully", but the rest stays.
   - If the scripts come 5.5 minutes late and no call gets through, the page's clock starts that far behind, where NOTES.md allows "about a minute". It said "Below danger" and "58 min ago" of a reading that was 64 minutes old, and that it couldn't be brought up to date.
   - It recovers once the connection returns.

2. **"Neighboring gauge" changes by itself, so a gauge is saved in the wrong place.**
   - Input: on /gauges, press "Add a gauge" and fill in Sariakandi, with a danger mark of 16.25 m, 3 hours downstream of Bahadurabad, which the form suggests. Meanwhile another officer adds Sirajganj, 15 hours below Bahadurabad. Press Add.
   - Right: Sariakandi is 3 hours below Bahadurabad, as the form said when it was filled in, or the officer is told of the change. The dialogs for editing a gauge, a travel time or a flood do tell them.
   - Got: the field has turned to Sirajganj with no message, and Sariakandi is saved 18 hours below Bahadurabad. After a crest there at 13:00, it's told "tomorrow at 07:00", when that's due today at 16:00. Move does the same. It doesn't happen if another neighbor was picked first. Seen in Chromium too.

3. **The search for a volunteer misses a Bengali name that's typed on another keyboard.**
   - Input: invite রিয়া, with য় as U+09AF U+09BC. Under "Volunteers at Noonkhawa", type the same name with য় as U+09DF.
   - Right: she's offered. The two look alike and are the same text in Unicode, and "names can be in any script".
   - Got: nobody is offered. Typing just রি finds her.

4. **"Sign in with it" doesn't lead to signing in.**
   - Input: open an invitation's link, set a password, and press "Sign in with it".
   - Right: the sign-in form, as the button says.
   - Got: the public board, signed out, with no message. A new volunteer has to find "Sign in" for themselves.

5. **On a phone, a long river's names under the headline can't be read.**
   - Input: list 25 gauges, the number that README.md times, and open / in a window 360 pixels wide.
   - Right: names that can be read, or none.
   - Got: each name is cut lengthwise, so that about half of every letter is missing, and the dots overlap. The list below is fine.

### For the owner to decide
None of these breaks a written rule, but each could hurt someone. The worst is first.

1. **Should a harmless old peak keep the headline from a flood?** Noonkhawa wobbled by 2 cm, 38 hours ago and 2 m under its mark. Chilmari has risen 60 cm in 3 hours, and is 95 cm over its mark. The headline is "The crest was due at Bahadurabad", 16 hours ago and "1.35 m below the danger mark". Its only words on the flood are "1 above danger".
2. **Should a slip in a danger mark be questioned, as one in a level is?** Chilmari reads 23.80 m. Its mark is edited to 32.25 m, for 23.25 m. That's saved at once, and the gauge is "Below danger".
3. **Should a warning notice be on a gauge's own page too?** It's only on the board, so someone who keeps their own gauge's page open never sees "Move to the school".
4. **Should Backspace take a volunteer off a gauge?** Type "ra" under "Volunteers at Chilmari", and press Backspace three times. The third removes its volunteer, with no question or message, and their next reading is refused. Holding the key down doesn't.
5. **Should an admin's invitations outlast them?** An admin invites a second address as an admin, and is then disabled. The link still works, and gives that role.
6. **Should a session's end hide the public board?** Every session ends 30 days after signing in. An open board is then replaced by the sign-in form, until someone signs in or presses "Continue as a visitor".
7. **Should a phone number be taken in Bengali digits, as a level is?** ০১৭১২ ৩৪৫৬৭৮ is refused, and so is a number with the invisible direction marks that copying one can add.
8. **Should an old date have its year?** A gauge that was last read 366 days ago says so, but also "Rising: up 60 cm since 1 Mar at 09:00", on 1 March. Its table has no years either.
