# Notes

## Open questions
- **Can one animal have sightings of different sides?** Volunteers only ever compare the same side, so by their answers alone a whale's left side, right side and flukes would stay three animals. We let a researcher answer for any two sightings, as when she saw both sides in one encounter.
- **What is "similar"?** We take it to mean that two sightings of the same side have at least half of their markings in common, out of all that either has.
- **Which markings are on the checklist?** The brief names none. Ours is for humpbacks, with one list for the flanks and one for the flukes.

## Rules that must always hold
Who may do what:
- A visitor can only join or sign in. Whoever joins is a volunteer.
- A volunteer sees the pairs that she's asked about, her own answers, the answers that one of hers conflicts with, and the catalog's totals. She can't browse the catalog, and never sees a researcher's field notes or anyone's email address.
- A researcher can also enter, correct and remove sightings, browse everything, compare any two sightings, withdraw anyone's answer, and invite or disable volunteers.
- An admin can also give out roles.

The catalog:
- Two sightings judged different never end up in one animal, even through a chain of matches.
- Two sightings are one animal exactly when a chain of standing matches joins them. So withdrawing an answer regroups the catalog from the answers that remain.
- An answer that contradicts the standing answers is refused, and its author is shown the answers that it conflicts with.
- Nobody is asked about a pair whose answer already follows from others.
- A volunteer only answers for two similar sightings of the same side.
- "Unsure" settles nothing.
- Nobody answers in someone else's name, or has two standing answers for one pair.
- An answer is never edited or erased. It can only be withdrawn, once, and the record says who did that.
- Only a researcher withdraws someone else's answer.
- A standing answer is always about the side and the markings that its author saw.
- Only a researcher changes a sighting, and no sighting is dated in the future.
