# Reviews

## 2027-01-09, at e53c205
I read the server, the page and the claims, and ran the built server, scenes and Chromium.

These held up:
- Strangers and volunteers calling researchers' exports, odd text, the edges of dates, pages and numbers, and empty or repeated selections.
- Six callers answering, marking and withdrawing at once, and then a kill and a restart. Nothing was lost, and the animals were those of an independent grouping.
- An upgrade from data saved by 8433a42.
- A double click, two tabs, an outage, and a colleague's change under the Rename, Withdraw and Match screens.

### Bugs
**1. Match stops working for everyone in a catalog of the size that README.md times.**
- Input: 10,000 sightings of flukes, which go round the 120 ways to tick three markings, and no answers. Anyone opens Match.
- Right answer: a pair. Nine million are open, and README.md gave 120 to 160 ms for 10,000 sightings, with trouble only in "a much larger catalog".
- What it did: every `matching/next` got 507, "this needs more than a request's memory limit". A restart doesn't help, and no volunteer can be asked anything. 9,000 sightings worked. At 13,000 the home page's totals fail too, and both screens say just "Something went wrong.", so researchers can't reach the disputes.
- It also failed with 10,000 flukes whose markings were drawn at random, some common and some rare. If all the sightings are alike, Match fails at 4,000 and Home at 5,500.

**2. A researcher's reason for withdrawing a match can be taken as her own "same" for it.**
- Input: Ann has matched S-1 with S-2. On /compare/1/2, Rae presses Withdraw, types "the fin " as the reason, and looks away for four seconds. Meanwhile Sam withdraws that answer. Rae types on, "is not". Ann taking her answer back does the same.
- Right answer: nothing is saved. NOTES.md says that the keys never answer while she types in a field or a dialog is open, and she closed neither.
- What it did: the dialog gave way to the question, and the "s" of "is" saved Rae's "Same". The two sightings that both researchers meant to part are one animal again, in her name. The screen goes back to "S-1 and S-2 are the same whale", and its only notice is that her text may not have been saved. If she pauses for under two seconds, nothing is saved.

**3. A less alike pair can be asked before a more alike one.** This is minor.
- Input: S-1 and S-2 are left sides with 1 of 2 markings in common. S-3 and S-4 are right sides with 4 of 7. Six new volunteers open Match.
- Right answer: all get S-3 and S-4. NOTES.md says that the most alike are asked first.
- What it did: five of the six got S-1 and S-2.

### For the owner to decide
I tried each of these. They may be deliberate, but could hurt someone.

Gaps that README.md or NOTES.md names:
1. **One wrong "different" is never checked.** It left four alike sightings as two animals, both Confirmed, with the next volunteer told that nothing was left.
2. **Two accounts count as two people,** and anyone can join. So one person can make an animal Confirmed.
3. **A doubted volunteer can still confirm.** After Ann was doubted within an animal, her scripted "same" for its last weak link made it Confirmed.
4. **A volunteer's script can dispute a settled pair** that she was never offered. One call turned a Confirmed animal Disputed.
5. **Answering has no rate limit.** One account left 7,000 answers in Answers in a minute, for good. Other calls were still quick.
6. **A name can pass for another's.** "Admin" was accepted with a Cyrillic А, and with a zero-width space.
7. **"Same whale" ignores a correction of the field notes.** Sam wrote "Not the whale in S-1" in S-2's notes while Rae's dialog was open, and her match was saved. The ticket says that a correction stops it.

Others:

8. **Ticks in Sightings vanish without a word.** Paging or searching clears them, so "Same whale" only works for rows on one page. Rae had ticked S-1 to S-3 of 25 when Sam added a sighting, and her dialog then listed just S-2 and S-3.
9. **Her own old dispute outlives her "Same whale".** Rae's "different" for S-2 and S-3 was refused, and the match against it was withdrawn. She then marked S-1 to S-3, and W-1 was at once Disputed, by her.
10. **Rename offers only the first nickname.** On "W-1 Salt / Pepper", pressing Rename and then Save erases Pepper, which doesn't come back when the animal splits.
11. **A search misses what the table shows.** "Jul 1, 2026", "flukes" and "right side" found nothing in Sightings, and nor did "S-1 and S-2" in Answers, though rows said just that.
12. **A full page can be too large to send.** With 1,000 rows that each have 1,000 Japanese characters of remarks, "Same whale" and Remove are refused as too large. Nothing is lost.
