// A researcher says once that several sightings are one whale, which saves an ordinary "same" of
// hers for each animal that has to be joined.
import calls { Seen }
import server/backend { Staff, Tx }
import ./access
import ./disputes
import ./evidence { Evidence }
import ./grouping { Grouping }
import ./judgments { Judgment }
import ./matching
import ./pairs { Pair }
import ./sightings { Card, card_of }
import ./state { Answer, SightingNumber, State }

// `matches` is how many were saved, which is 0 if the sightings were one animal already.
pub type Marked = one_animal(animal: SightingNumber, matches: Int) | refused(Evidence)

export mutation mark(staff: Staff, edit db: State, edit tx: Tx, seen: Seen<List<Card>>) -> Marked {
  numbers = Set.of(seen.value.map(card => card.number)).into_list().sorted()
  if numbers.size < 2 {
    fail calls.invalid("Choose two or more different sightings.")
  }

  if not seen.value.all(it => db.sightings.has(it.number) and it == card_of(db, it.number)) {
    fail calls.invalid(
      "One of these sightings has just been corrected or removed. Please look again."
    ).with_code("changed_elsewhere")
  }

  grouping = db.grouping()
  chosen = first_of_each_animal(grouping, numbers)
  if access.reason_not_to_join(db, staff.id, chosen) is some(why) { fail calls.forbidden(why) }

  // This is looked for before any match is saved, so that she's only shown answers that stand.
  if pair_told_apart(grouping, chosen) is some(pair) {
    if access.reason_barred(db, staff.id, pair) is none {
      disputes.note(edit db, her_same(tx, pair), was_refused: true)
    }

    refused = Judgment { first: pair.first, second: pair.second, is_same: true }
    return :refused(evidence.against(db, grouping, refused))
  }

  for other in chosen[1..] {
    given = her_same(tx, Pair { first: chosen[0], second: other })
    :saved(_) = matching.record(edit db, given) else never
    disputes.note(edit db, given, was_refused: false)
  }

  :one_animal(db.grouping().animal_of(chosen[0]), chosen.size - 1)
}

fn her_same(tx: Tx, pair: Pair) -> Answer {
  Answer { pair, verdict: :same, author_id: tx.user_id, at: tx.now }
}

// Matching these brings the rest along.
fn first_of_each_animal(grouping: Grouping, numbers: [SightingNumber]) -> List<SightingNumber> {
  var firsts = List<SightingNumber>(), animals = Set<u32>()
  for number in numbers {
    if animals.add(grouping.animal_of(number)) { firsts.push(number) }
  }

  firsts
}

fn pair_told_apart(grouping: Grouping, chosen: [SightingNumber]) -> Pair? {
  differences = grouping.judgments.filter(it => not it.is_same)
  pairs.first_across(
    grouping,
    chosen,
    differences.filter_map(it => Pair.between(it.first, it.second)),
  )
}
