# Notes

There are no open questions about the spec. README.md defines the words that are used here.

## Rules that must always hold
Who may do what:
- A visitor can only join or sign in. Whoever joins is a volunteer.
- A volunteer sees the pairs that she's asked about, her own answers, the answers that one of hers conflicts with, and the catalog's totals. She can't browse the catalog, sees neither the list of weak links nor any animal's status, learns nothing from a wrong guess at a question, and never sees a researcher's field notes or anyone's email address.
- Only a researcher can enter, correct and remove sightings, browse everything, compare any two sightings, withdraw someone else's answer, confirm a weak link, use "Same whale", and invite or disable volunteers. Only an admin can give out roles.
- No account gets a name that another has, ignoring letter case, spaces at the ends and repeated spaces. No person's name changes how an address, or any other text beside it, reads. Nicknames and places are shown as typed.

Animals:
- Two sightings are one animal exactly when a chain of standing matches joins them. So "unsure" settles nothing, disagreeing with a check never regroups the catalog, and withdrawing an answer regroups it from the answers that remain.
- Two sightings judged different never end up in one animal, even through a chain of matches. An answer that contradicts the standing answers is refused, and its author is shown the answers that it conflicts with.
- A standing "same" is a weak link exactly when everyone else's standing matches don't join its two sightings. A researcher counts as one person too. An animal is "Confirmed" only if withdrawing all of any one person's answers would leave it whole.
- No sighting is dated in the future.
- A nickname is lost only by renaming, or when all of its animal's sightings are removed.

Questions and answers:
- Nobody is asked about a pair whose answer already follows from others, unless it's a check that's due to her.
- Nobody is told that there's nothing left while a check is due to her, or while a similar pair is open that she isn't barred from.
- Nobody is offered, or answers for, a pair between two animals about which her "same" or "different" was doubted.
- However many pairs are open, a volunteer gets one and the totals are exact, with 20,000 flukes of three markings each, or 10,000 that are all alike.
- A volunteer only answers for two similar sightings of the same side.
- A key that she presses to scroll, to type or to close a dialog never saves an answer.
- Nobody answers under someone else's account, or has two standing answers for one pair.
- An answer is never edited or erased. It can only be withdrawn, once, and the record says who did that.
- A standing answer is always about the side and the markings that its author saw.
- "Same whale" saves all of its matches or none, and changes no earlier answer.

## Other rules that a user would notice
People:
- A name is refused if it's taken, or has any of U+202A to U+202E or U+2066 to U+2069. Hebrew and Arabic names are allowed. The refusal is beside the name, and the form is kept. Someone who's joining is told once she has entered her code, which stays good, so a visitor can't look for names without one. A name that was saved with those characters is shown and compared without them.
- Invited and disabled accounts hold their names, and withdrawing an invitation frees its name. An address can be invited again under its own name. An admin who's added at startup is "Admin", or else the first free of "Admin 2", "Admin 3" and so on.
- People shows each address on a line of its own below the name, from left to right as it's spelled, whatever its alphabet.

Sightings and animals:
- The checklist has one list for the flanks and one for the flukes, and a sighting needs at least one marking. Its date is from 1900 on, and has to have begun somewhere on Earth.
- A half-filled sighting form stays on the researcher's device until she saves it, leaves by its own button, or signs out.
- Correcting a sighting's side or markings, or removing it, withdraws the answers about it. Correcting anything else leaves them standing.
- An animal goes by the lowest number among its sightings, so S-4 and S-9 make W-4.
- A nickname belongs to the sighting that its animal was numbered by when it was given, and goes where that sighting goes. If that's removed, it passes to the lowest-numbered sighting that's left of the animal as it was just before. An animal that has several shows them all until it's renamed.
- Researchers see an animal's status in its history, which marks the weak links, in Animals, which can be filtered by it, and in the spreadsheet's last column.
- The sample can only be loaded into an empty catalog. Its answers are in the name of whoever loads it.
- A search goes by the first 200 characters that were typed.

Which pair she's asked about:
- Open pairs that fewer people are unsure of come first, counting standing answers. Then the most alike do, in bands of ten percent: 100% of their markings in common, then 90 to 99%, and so on down to 50 to 59%. Checks go by the fewest "unsure" answers too, and then by the lowest share of markings in common. Ties of either kind come in a different order for each volunteer.
- While both kinds are due to her, she gets a check when she has had 2, 5, 8 and so on answers saved, counting withdrawn ones. Otherwise she gets whichever kind is due.
- A check asks about a weak link's own pair, looks like any other question, and shows nothing of the earlier answer. It's due to someone unless the pair isn't similar, she's barred from it, she was doubted within its animal, a listed dispute is about that very pair, or her "different" for that pair was refused. That last keeps it from her until either sighting gets another side or markings, even if the dispute is dismissed or she answers otherwise.
- The pair on her screen stays there until she answers. If others have settled it meanwhile, an answer that agrees with them is saved too.

Answering:
- S, D and U answer the pair that's being asked, even while the focus is in the header, but never while she types in a field or a dialog is open. Space and Enter answer only if she has moved to that button since the pair appeared, and since her last try at answering it. Nor do they repeat a "Take back".
- A session is a volunteer's run of answers with no pause of 30 minutes.
- When she takes an answer back, she's asked that pair again at once if it's open and she isn't barred from it, or is a check that's due to her.
- A refusal shows one shortest chain of answers, with the earliest author of each link. When she closes it, she gets what's due to her at that moment, or is told that she's caught up. If the server can't be reached, the refusal stays, and she can try again.
- Researchers see a dispute on their home page whenever the standing answers rule it out, so one that a withdrawal has ended can come back. It goes for good when a researcher dismisses it, its author answers otherwise, or one of its sightings gets another side or markings or is removed. They're listed newest first, 20 to a page, and any of them can be reviewed or dismissed by itself.

Withdrawing:
- A withdrawal is stopped if its effect on the catalog has changed since the researcher was shown it.
- The Withdraw dialog stays until she closes it or goes back to another screen, even if a sighting is removed. If its answer is withdrawn meanwhile, it says who did that, and typing in it does nothing. A comparison asks its question only once the dialog is closed.
- Someone whose answer was doubted can read why, and is barred from that pair. Unless it was "unsure", the bar also covers the two sightings' animals while they're apart, and follows them as they join and split, until either sighting is removed. If she tries such a pair, she's told that it's for someone else and moves on, and no answer or dispute is saved. An answer that she takes back, or loses to a correction or a removal, bars nothing.

Weak links and "Same whale":
- Everyone's home page gives the number of weak links. Researchers get a list of them in pages, with the lowest share of markings in common first, and ties by the sightings' numbers. One between different sides is ranked by its markings like any other, and its row says that the sides differ.
- Confirm, on a weak link's comparison, saves a researcher's own "same", even for different sides or a disputed pair, and ends nobody's dispute but hers. She can't confirm if she's barred from the pair, or was doubted within that animal. If the match that she saw has been withdrawn, Confirm saves nothing and says so, even if someone else has matched the pair since. If it has only been confirmed by someone else, her answer is saved too.
- "Same whale" takes the lowest-numbered of two or more selected sightings, whatever their sides and markings, and saves her own "same" with each of the others, in number order, that isn't by then in its animal. She's then taken to the animal's history and told how many were saved, or else told that they're already one animal. It saves no match in these cases:
  - A sighting has been removed since the dialog opened, or anything but its field notes has been corrected. She's asked to look again.
  - She's barred from a pair that it would match, or her "same" or "different" about any two of the animals was doubted. She's told which pair, and to withdraw her answer for it first if that still stands. No dispute is saved.
  - Two of the animals have been told apart. She's shown the standing answers that do so. That's one dispute, as her "same" for the two sightings at the ends of that chain, unless she's barred from that pair.
