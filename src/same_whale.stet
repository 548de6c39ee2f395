// A researcher says once that several sightings are one whale, which saves an ordinary "same" of
// hers for each animal that has to be joined.
part proofs/same_whale

import calls { Seen }
import server/backend { Staff, Tx }
import ./access
import ./disputes
import ./evidence { Evidence }
import ./grouping { Grouping }
import ./judgments { Judgment, is_true_in, whale_in }
import ./pairs { Pair }
import ./recording
import ./sightings { Card, card_of }
import ./state {
  Answer, AnswerId, DisputeKey, SightingNumber, State, matches_join_only_their_animals,
}

// `matches` is how many were saved, which is 0 if the sightings were one animal already.
pub type SameWhaleOutcome = one_animal(animal: SightingNumber, matches: Int) | refused(Evidence)

export mutation mark(
  staff: Staff,
  edit db: State,
  edit tx: Tx,
  seen: Seen<List<Card>>,
) -> SameWhaleOutcome {
  spec selected = seen.value.map(card => card.number)

  // It's considered exactly when she saw two or more sightings as they now are, and isn't barred.
  claim succeeds
    == ((any one in selected {
      any other in selected { one != other }
    })
      and (every card in seen.value { card.shows(old db, card.number) })
      and not is_barred_from_same_whale(staff.id, selected, old db))

  // Either they all end up in one animal, by as many matches as she's told, or none is saved.
  claim if succeeds and result is :one_animal(animal, matches) {
    db.answers.size() == (old db).answers.size() + matches
      and every it in selected { db.are_one_animal(animal, it) }
  } else {
    identical(db.answers, (old db).answers)
  }

  // No earlier answer changes.
  claim every id: AnswerId {
    if (old db).answers.row(id) is some(it) { db.answers.row(id) == it }
  }

  // Each new one is her own "same", for a pair that needed it and that she wasn't barred from.
  claim every id: AnswerId {
    if (old db).answers.row(id) is none and db.answers.row(id) is some(it) {
      it.author_id == tx.user_id
        and it.is_standing_match()
        and is_needed(it.pair, selected, old db)
        and not (old db).is_barred(staff.id, it.pair)
    }
  }

  // A refusal has standing answers that tell two of them apart.
  claim if succeeds and result is :refused(shown) {
    any first in selected {
      any second in selected {
        shown.refutes(old db, Judgment { first, second, is_same: true })
      }
    }
  }

  // It joins only the selected sightings' animals, and never two that she was doubted about.
  claim every it: Pair {
    if db.are_one_animal(it.first, it.second) and not (old db).are_one_animal(it.first, it.second) {
      (old db).is_across(it, selected) and not (old db).was_doubted_about(staff.id, it)
    }
  }

  numbers = seen.value.map(card => card.number)
  if numbers.all(it => it == numbers[0]) {
    fail calls.invalid("Choose two or more different sightings.")
  }

  if not seen.value.all(it => db.sightings.has(it.number) and it == card_of(db, it.number)) {
    message = "One of these sightings has just been corrected or removed. Please look again."
    fail calls.invalid(message).with_code("changed_elsewhere")
  }

  grouping = db.grouping()
  chosen = first_of_each_animal(grouping, numbers)
  prove every it in chosen { db.sightings.has(it) }
  proof the_chosen_stand_for_all(db, grouping, selected, chosen, staff.id)
  if access.reason_not_to_join(db, staff.id, chosen) is some(why) { fail calls.forbidden(why) }

  // This is looked for before any match is saved, so that she's only shown answers that stand.
  if pair_told_apart(grouping, chosen) is some(pair) {
    refused = Judgment { first: pair.first, second: pair.second, is_same: true }
    shown = evidence.against(db, grouping, refused)
    prove selected.has(pair.first) and selected.has(pair.second) and shown.refutes(db, refused)
    if access.reason_barred(db, staff.id, pair) is none {
      disputes.note(edit db, her_same(tx, pair), was_refused: true)
    }

    return :refused(shown)
  }

  proof if db.answers_agree() { nothing_keeps_them_apart(db, grouping, chosen) }
  match_first_with_rest(edit db, tx, chosen)
  prove every it in selected { db.are_one_animal(chosen[0], it) } by {
    they_end_up_together(old db, db, chosen, it)
  }

  prove every it: Pair {
    if db.are_one_animal(it.first, it.second) and not (old db).are_one_animal(it.first, it.second) {
      (old db).is_across(it, chosen)
    }
  } by {
    matches_join_only_their_animals(old db, db, chosen, it)
  }

  animal = db.grouping().animal_of(chosen[0])
  prove db.are_one_animal(animal, chosen[0])
  :one_animal(animal, chosen.size - 1)
}

// It's the lowest of them all, with one that isn't in the animal of any lower one.
spec fn is_needed(pair: Pair, selected: [SightingNumber], db: State) -> Bool {
  selected.has(pair.first) and selected.has(pair.second) and every it in selected {
    pair.first <= it and if it < pair.second { not db.are_one_animal(it, pair.second) }
  }
}

spec fn is_barred_from_same_whale(user_id: Str, selected: [SightingNumber], db: State) -> Bool {
  any it: Pair {
    (db.was_doubted_about(user_id, it) and db.is_across(it, selected))
      or (is_needed(it, selected, db) and db.has_had_say(user_id, it))
  }
}

fn match_first_with_rest(edit db: State, tx: Tx, chosen: [SightingNumber]) {
  proved require chosen.size > 0 and every it in chosen[1..] { chosen[0] < it }
  proved require if db.answers_agree() { could_be_one_whale(db, chosen) }
  claim if (old db).answers_agree() { db.answers_agree() }
  claim adds_matches(chosen[0], chosen[1..], tx.user_id, old db, db)
  claim keeps_others_disputes(tx.user_id, old db, db)

  (first, rest) = (chosen[0], chosen[1..])
  for at, second in rest {
    invariant if (old db).answers_agree() { could_be_one_whale(db, chosen) }
    invariant adds_matches(first, rest[..at], tx.user_id, old db, db)
    invariant keeps_others_disputes(tx.user_id, old db, db)

    outcome = recording.record(edit db, her_same(tx, Pair { first, second }))

    // Otherwise the claims could hold just because the next line panics.
    prove if (old db).answers_agree() { outcome is :saved(_) }
    :saved(_) = outcome else never
  }
}

fn her_same(tx: Tx, pair: Pair) -> Answer {
  Answer { pair, verdict: :same, author_id: tx.user_id, at: tx.now }
}

// Matching these brings the rest along.
fn first_of_each_animal(grouping: Grouping, numbers: [SightingNumber]) -> List<SightingNumber> {
  claim every it in result { is_first_of_its_animal(it, numbers, grouping) }
  claim every it in numbers { grouping.is_with_any(it, result) }
  claim every i in 0..result.size {
    every j in 0..i { result[j] < result[i] }
  }

  var firsts = List<SightingNumber>(), animals = Set<u32>()
  in_order = numbers.sorted()
  for at, number in in_order {
    invariant every it in firsts {
      in_order[..at].has(it) and is_first_of_its_animal(it, numbers, grouping)
    }

    invariant every it in in_order[..at] { grouping.is_with_any(it, firsts) }
    invariant every animal: u32 {
      animals.has(animal) == any it in firsts { grouping.animal_of(it) == animal }
    }

    invariant every i in 0..firsts.size {
      every j in 0..i { firsts[j] < firsts[i] }
    }

    if animals.add(grouping.animal_of(number)) { firsts.push(number) }
  }

  firsts
}

spec fn is_first_of_its_animal(number: u32, numbers: [u32], grouping: Grouping) -> Bool {
  numbers.has(number) and every it in numbers {
    if grouping.animal_of(it) == grouping.animal_of(number) { number <= it }
  }
}

fn pair_told_apart(grouping: Grouping, chosen: [SightingNumber]) -> Pair? {
  claim if result is some(it) {
    chosen.has(it.first)
      and chosen.has(it.second)
      and any judgment in grouping.judgments { grouping.tells_apart(judgment, it.first, it.second) }
      and grouping.animal_of(it.first) != grouping.animal_of(it.second)
  }

  claim if result is none {
    every it in grouping.judgments {
      it.is_same or not grouping.is_across(it.first, it.second, chosen)
    }
  }

  differences = grouping.judgments.filter(it => not it.is_same)
  grouping.first_across(chosen, differences.filter_map(it => Pair.between(it.first, it.second)))
}
