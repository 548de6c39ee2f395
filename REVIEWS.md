# Reviews

## 2027-01-09, at e53c205
I read the server, the page and the claims, and ran the built server, scenes and Chromium.

These held up:
- Strangers and volunteers calling researchers' exports, odd text, the edges of dates, pages and numbers, and empty or repeated selections.
- Six callers answering, marking and withdrawing at once, and then a kill and a restart. Nothing was lost, and the animals were those of an independent grouping.
- An upgrade from data saved by 8433a42.
- A double click, two tabs, an outage, and a colleague's change under the Rename, Withdraw and Match screens.

### Bugs
**1. Match stops working for everyone in a catalog of the size that README.md times.**
- Input: 10,000 sightings of flukes, which go round the 120 ways to tick three markings, and no answers. Anyone opens Match.
- Right answer: a pair. Nine million are open, and README.md gave 120 to 160 ms for 10,000 sightings, with trouble only in "a much larger catalog".
- What it did: every `matching/next` got 507, "this needs more than a request's memory limit". A restart doesn't help, and no volunteer can be asked anything. 9,000 sightings worked. At 13,000 the home page's totals fail too, and both screens say just "Something went wrong.", so researchers can't reach the disputes.
- It also failed with 10,000 flukes whose markings were drawn at random, some common and some rare. If all the sightings are alike, Match fails at 4,000 and Home at 5,500.

**2. A researcher's reason for withdrawing a match can be taken as her own "same" for it.**
- Input: Ann has matched S-1 with S-2. On /compare/1/2, Rae presses Withdraw, types "the fin " as the reason, and looks away for four seconds. Meanwhile Sam withdraws that answer. Rae types on, "is not". Ann taking her answer back does the same.
- Right answer: nothing is saved. NOTES.md says that the keys never answer while she types in a field or a dialog is open, and she closed neither.
- What it did: the dialog gave way to the question, and the "s" of "is" saved Rae's "Same". The two sightings that both researchers meant to part are one animal again, in her name. The screen goes back to "S-1 and S-2 are the same whale", and its only notice is that her text may not have been saved. If she pauses for under two seconds, nothing is saved.

**3. A less alike pair can be asked before a more alike one.** This is minor.
- Input: S-1 and S-2 are left sides with 1 of 2 markings in common. S-3 and S-4 are right sides with 4 of 7. Six new volunteers open Match.
- Right answer: all get S-3 and S-4. NOTES.md says that the most alike are asked first.
- What it did: five of the six got S-1 and S-2.

### For the owner to decide
I tried each of these. They may be deliberate, but could hurt someone.

Gaps that README.md or NOTES.md names:
1. **One wrong "different" is never checked.** It left four alike sightings as two animals, both Confirmed, with the next volunteer told that nothing was left.
2. **Two accounts count as two people,** and anyone can join. So one person can make an animal Confirmed.
3. **A doubted volunteer can still confirm.** After Ann was doubted within an animal, her scripted "same" for its last weak link made it Confirmed.
4. **A volunteer's script can dispute a settled pair** that she was never offered. One call turned a Confirmed animal Disputed.
5. **Answering has no rate limit.** One account left 7,000 answers in Answers in a minute, for good. Other calls were still quick.
6. **A name can pass for another's.** "Admin" was accepted with a Cyrillic А, and with a zero-width space.
7. **"Same whale" ignores a correction of the field notes.** Sam wrote "Not the whale in S-1" in S-2's notes while Rae's dialog was open, and her match was saved. The ticket says that a correction stops it.

Others:

8. **Ticks in Sightings vanish without a word.** Paging or searching clears them, so "Same whale" only works for rows on one page. Rae had ticked S-1 to S-3 of 25 when Sam added a sighting, and her dialog then listed just S-2 and S-3.
9. **Her own old dispute outlives her "Same whale".** Rae's "different" for S-2 and S-3 was refused, and the match against it was withdrawn. She then marked S-1 to S-3, and W-1 was at once Disputed, by her.
10. **Rename offers only the first nickname.** On "W-1 Salt / Pepper", pressing Rename and then Save erases Pepper, which doesn't come back when the animal splits.
11. **A search misses what the table shows.** "Jul 1, 2026", "flukes" and "right side" found nothing in Sightings, and nor did "S-1 and S-2" in Answers, though rows said just that.
12. **A full page can be too large to send.** With 1,000 rows that each have 1,000 Japanese characters of remarks, "Same whale" and Remove are refused as too large. Nothing is lost.

## 2027-01-09, a second look, at d1edcec
The code is the same as in the review above, so its three bugs are still there. I looked where it didn't, with the built server and Chromium.

These held up:
- Joining, invitations and their links, invitations that outrank the caller, two admins demoting or disabling each other at once, and an ADMIN_EMAIL that's already a member's.
- The sighting forms with a slow save, two tabs and two researchers. Field notes didn't show after a sign-out, a demotion, or a volunteer's sign-in on the same browser.
- Remove while the rows or the screen change under its dialog, a double tap, and a held Enter.
- The spreadsheet with formulas and at 21 MB, dates from 1900 on in four time zones, and a phone's width with ordinary text.
- Some 7,000 sightings with 39,000 answers, 24 callers answering at once, an animal of 1,000 sightings, and withdrawing 1,000 answers.
- A journal that's cut short, and a second server on the same data. Both are refused at startup.

### Bugs
**1. A stranger can make People show someone else's email address as her own.**
- Input: Am Lee joins as "Am Lee", with am.lee@example.org. A stranger joins by the form with gro.elpmaxe@eel.ma, and a name that's "Am Lee", a space and U+202E, the invisible right-to-left override. The admin opens People to make Am a researcher.
- Right answer: the stranger's row shows gro.elpmaxe@eel.ma, or her name is refused. README.md warns that names can look alike, so the address, which the mailed code vouches for, is all that an admin has to go by.
- What it did: in Chromium both rows read "Am Lee (am.lee@example.org)", and a screenshot shows no difference. "Make researcher" on the second made the stranger a researcher, who may read field notes and remove sightings. To pass for a given address, she needs a mailbox at its mirror image.
- Any address will do to garble other screens. For "Bob" and U+202E, the Withdraw dialog read "Bob.41-S dna 21-S rof ”emaS“ derewsna".

### For the owner to decide
I tried each of these. They may be deliberate, but could hurt someone.

Gaps that README.md or NOTES.md names:
1. **One careless volunteer can dispute every weak link, with no script.** A refused answer isn't counted, so one check follows another. Ann answered "Different" 26 times, and 24 were checks in a row, which made all 24 matched animals Disputed. Disabling her and withdrawing her answers ended none of the disputes. Each has to be dismissed by itself, and she can't take one back.
2. **One more tick can break up an animal for good.** After "Same whale" for three sides, Rae added a marking to S-1, which left three animals. Unticking it brought nothing back, and volunteers are never asked across sides. The form counts the answers that will go, but doesn't show the split, as Withdraw does.
3. **So can removing a duplicate.** With S-1 to S-4 marked as one whale, removing S-1 left three animals and no open pair. Its dialog gives neither the split nor a count.
4. **A settled pair is asked after a refusal.** Bo settled Ann's next pair while her refusal was open. A minute later she pressed Continue, and was asked that pair, though the server had nothing left for her.
5. **The sample mixes with real sightings.** With it loaded, Ann's first question paired the one real sighting with a made-up one. Only the field notes say which is which, and a search doesn't look in those, for "sample" or for a photo's number.

Others:

6. **Space or Enter repeats her last click on the next pair.** Ann clicked Same, and pressed Space to scroll down the next pair's remarks. That saved "Same" for it. Pressing Enter twice to close a refusal saved "Different" for a pair that had been up for 150 ms.
7. **A correction can withdraw an answer with no warning.** The warning took 1.7 s to appear after a new match. Rae saved half a second after Ann's, and it was withdrawn without a word.
8. **A disabled account still has an effect.** A disabled admin's invitation of a second address as admin still worked. A disabled volunteer's "same" kept an animal Confirmed.
9. **Nobody can change a name once its owner has joined,** not even an admin. So a rude one, or bug 1's, stays beside her answers. One of 100 letters pushes the columns of Answers off the screen.
10. **A search can't pick out one volunteer.** "Ann" finds Joanna's answers too, so selecting every row to withdraw Ann's takes both, though the dialog names them.
11. **"Same whale" slows as answers pile up.** README.md gives under 3 s for 1,000 sightings. That took 6 s with 30,000 answers, mostly "different", and with 39,000 it was stopped after 10 s. Other people's answers waited as long. With 25 sightings it took 0.3 s.
