# Notes

## Open questions
- Does "no name changes how any text beside it reads" cover an animal's nickname? It's taken to mean people's names. Only researchers type nicknames and places, and those are saved and shown as typed.

## Rules that must always hold
Who may do what:
- A visitor can only join or sign in. Whoever joins is a volunteer.
- A volunteer sees the pairs that she's asked about, her own answers, the answers that one of hers conflicts with, and the catalog's totals. She can't browse the catalog, sees neither the list of weak links nor any animal's status, learns nothing from a wrong guess at a question, and never sees a researcher's field notes or anyone's email address.
- A researcher can also enter, correct and remove sightings, browse everything, compare any two sightings, withdraw anyone's answer, confirm a weak link, use "Same whale", and invite or disable volunteers.
- An admin can also give out roles.
- No account gets a name that another has, ignoring letter case, spaces at the ends and repeated spaces. Accounts that already share one keep it.
- No name changes how an address, or any other text beside it, reads.

The catalog:
- Two sightings judged different never end up in one animal, even through a chain of matches.
- Two sightings are one animal exactly when a chain of standing matches joins them. So withdrawing an answer regroups the catalog from the answers that remain.
- An answer that contradicts the standing answers is refused, and its author is shown the answers that it conflicts with.
- A standing "same" is a weak link exactly when everyone else's standing matches, without any of its author's, don't join its two sightings. A researcher counts as one person too.
- An animal is "Confirmed" only if withdrawing all of any one person's answers would leave it whole.
- Nobody is asked about a pair whose answer already follows from others, unless it's a check that's due to her.
- Disagreeing with a check never regroups the catalog.
- Nobody is offered, or answers for, a pair between two animals about which her "same" or "different" was doubted. An answer is doubted when a researcher other than its author withdraws it.
- Nobody is told that there's nothing left while a check is due to her, or while a similar pair is open, unless she has answered for it or a doubt bars her from it.
- However many pairs are open, a volunteer gets one and the totals are exact, with 20,000 flukes of three markings each, or 10,000 that are all alike.
- A volunteer only answers for two similar sightings of the same side.
- "Unsure" settles nothing.
- A key that she presses to scroll, to type or to close a dialog never saves an answer.
- Nobody answers under someone else's account, or has two standing answers for one pair.
- "Same whale" saves all of its matches or none, and changes no earlier answer.
- An answer is never edited or erased. It can only be withdrawn, once, and the record says who did that.
- Only a researcher withdraws someone else's answer.
- A standing answer is always about the side and the markings that its author saw.
- Only a researcher changes a sighting, and no sighting is dated in the future.
- A nickname is lost only by renaming, or when all of its animal's sightings are removed.

## Other rules that a user would notice
- Joining or inviting under a taken name is refused beside the name, and the form is kept. Someone who's joining is told once she has entered her code, which stays good, so a visitor can't look for names without one.
- A name that has any of U+202A to U+202E or U+2066 to U+2069 is refused in the same way. An account that already has one still works. Its name is shown and compared without those characters, so nobody new can take what's left. Hebrew and Arabic names are allowed.
- People shows each address on a line of its own below the name, from left to right as it's spelled, whatever its alphabet.
- Invited and disabled accounts hold their names, and withdrawing an invitation frees its name. An address can be invited again under its own name.
- An admin who's added at startup is "Admin", or else the first free of "Admin 2", "Admin 3" and so on.
- Two sightings are similar if they show the same side and have at least half of their markings in common, out of all that either has.
- A researcher may answer for any two sightings, so she can join a whale's different sides into one animal.
- The checklist is for humpbacks, with one list for the flanks and one for the flukes.
- Among open pairs, the most alike are asked first, in bands of ten percent: 100% of their markings in common, then 90 to 99%, and so on down to 50 to 59%. Within a band, they come in a different order for each volunteer. A pair that someone was unsure of goes last, and isn't put to her again. It gets its place back if that answer is withdrawn.
- A check asks about a weak link's own pair, looks like any other question, and shows nothing of the earlier answer. It's due to someone unless the pair isn't similar, she's barred from it, a "same" or "different" of hers was doubted and both of its sightings are now in this animal, a listed dispute is about that very pair, or her "different" for that pair was refused.
- A refused "different" keeps that check from her until either sighting gets another side or markings, even if the dispute is dismissed or she answers otherwise. Disputes that had ended before checks existed left no record, and keep nothing from her.
- While both checks and open pairs are due to her, she gets a check when she has had 2, 5, 8 and so on answers saved, counting withdrawn ones. Otherwise she gets whichever kind is due.
- Among checks, the fewest standing "unsure" answers come first, and then the lowest share of markings in common. Ties come in a different order for each volunteer.
- The pair on a volunteer's screen stays there until she answers. If others have settled it meanwhile, an answer that agrees with them is saved too. So her "same" counts even if its check stopped being due while it was on her screen.
- When she closes a refusal, she gets what's due to her at that moment, or is told that she's caught up. If the server can't be reached, the refusal stays, and she can try again.
- S, D and U answer the pair that's being asked, even while the focus is in the header, but never while she types in a field or a dialog is open. Space and Enter answer only if she has moved to that button since the pair appeared, and since her last try at answering it. Nor do they repeat a "Take back".
- A session is a volunteer's run of answers with no pause of 30 minutes.
- A volunteer can take back her own answer for 10 minutes, and may then answer again, unless a doubt bars her from that pair. She's asked it again at once if it's open, or is a check that's due to her.
- Offers aren't recorded, so an answer needn't be for a pair that she was offered. Answering has no rate limit.
- A refusal shows one shortest chain of answers, with the earliest author of each link.
- Someone whose answer was doubted can read why, and can't answer for that pair again. If it was "unsure", or while its two sightings are one animal, that's the only answer that it bars.
- The bar between two animals follows them as they join and split, until either sighting of the doubted answer is removed. If she tries such a pair, she's told that it's for someone else and moves on, and no answer or dispute is saved. Her other standing answers stay.
- An answer that she takes back, or loses to a correction or a removal, bars nothing.
- A withdrawal is stopped if its effect on the catalog has changed since the researcher was shown it.
- The Withdraw dialog stays until she closes it or goes back to another screen, even if a sighting is removed. If its answer is withdrawn meanwhile, it says who did that, and typing in it does nothing. A comparison asks its question only once the dialog is closed.
- A sighting needs at least one marking. Its date is from 1900 on, and has to have begun somewhere on Earth.
- An animal goes by the lowest number among its sightings, so S-4 and S-9 make W-4.
- The sample can only be loaded into an empty catalog. Its answers are in the name of whoever loads it.
- Correcting a sighting's side or markings, or removing it, withdraws the answers about it. Their authors may answer again. Correcting anything else leaves them standing.
- A sighting's number is never used again.
- A refused answer changes no animal, but researchers see it on their home page whenever the standing answers rule it out, until one dismisses it, its author answers otherwise, or one of its sightings gets another side or markings or is removed. So a dispute that a withdrawal has ended comes back when a later answer rules it out again.
- Disputes are listed newest first, 20 to a page, and any of them can be reviewed or dismissed by itself.
- An animal's status is the first that fits of "Seen once", "Disputed" (a listed dispute has both of its sightings in it), "Unconfirmed" (it has a weak link) and "Confirmed". Researchers see it in its history, which marks the weak links, in Animals, which can be filtered by it, and in the spreadsheet's last column.
- Everyone's home page gives the number of weak links. Researchers get a list of them in pages, with the lowest share of markings in common first, and ties by the sightings' numbers. One between different sides is ranked by its markings like any other, and its row says that the sides differ.
- Confirm, on a weak link's comparison, saves a researcher's own "same", even for different sides or a disputed pair, and ends nobody's dispute but hers. She can't confirm if she's barred from the pair, or was doubted within that animal.
- If the match that she saw has been withdrawn, Confirm saves nothing and says so, even if someone else has matched the pair since. If it has only been confirmed by someone else, her answer is saved too.
- "Same whale", in Sightings, makes two or more selected sightings one animal, whatever their sides and markings. It takes the lowest-numbered, and saves her own "same" with each of the others, in number order, that isn't by then in its animal. These are ordinary answers. She's then taken to the animal's history and told how many were saved, or else told that they're already one animal.
- "Same whale" saves nothing if any two of the sightings' animals have been told apart, and shows her the standing answers that do so. That's one dispute, as her "same" for the two sightings that she's shown were told apart, unless she's barred from that pair.
- "Same whale" saves no answer or dispute if she's barred from a pair that it would match, or if her "same" or "different" about any two of the animals was doubted. She's told which pair. So her own standing "unsure" for such a pair stops it until that's withdrawn, and she's told to withdraw it first.
- If a sighting has been removed since the "Same whale" dialog opened, or its date, place, side, markings or remarks are no longer as they were, nothing is saved, and she's asked to look again. A correction of its field notes alone doesn't stop it.
- A nickname belongs to the sighting that its animal was numbered by when it was given. It goes where that sighting goes, and an animal that has several shows them all until it's renamed.
- A removed sighting's nicknames pass to the lowest-numbered sighting that's left of the animal as it was just before the removal, beside any that this one has.
- A search goes by the first 200 characters that were typed.
- A half-filled sighting form stays on the researcher's device until she saves it, leaves by its own button, or signs out.
