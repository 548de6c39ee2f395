// What follows from the definitions in definitions.stet.
part of state

proof fn unknown_means_open(db: State, grouping: Grouping, first: u32, second: u32) {
  require db.answers_agree()
  require every world: List<u32> {
    db.answers_true_in(world) == all_true_in(world, grouping.judgments)
  }

  claim (grouping.known_same(first, second) is none) == db.is_open(first, second)

  prove can_all_be_true(grouping.judgments)
  prove db.is_open(first, second)
    == (can_add(grouping.judgments, Judgment { first, second, is_same: true })
      and can_add(grouping.judgments, Judgment { first, second, is_same: false }))
}

pub proof fn a_new_catalog_agrees() {
  claim State {}.answers_agree()

  prove State {}.answers_true_in([])
}

// What it means for the animals that every screen shows, that the answers agree.
pub proof fn animals_honor_every_standing_answer(db: State, id: AnswerId, answer: Answer) {
  require db.answers_agree() and db.answers.row(id) == answer and answer.withdrawal is none
  claim if db.grouping() returns grouping {
    is_one_animal = grouping.animal_of(answer.pair.first) == grouping.animal_of(answer.pair.second)
    (if answer.verdict == :different { not is_one_animal })
      and (if answer.verdict == :same { is_one_animal })
  }
}

// New answers among these sightings join no animals but theirs.
pub proof fn matches_join_only_their_animals(
  before: State,
  after: State,
  sightings: [u32],
  pair: Pair,
) {
  require every id: AnswerId {
    if after.answers.row(id) is some(it) {
      before.answers.row(id) == it
        or (sightings.has(it.pair.first) and sightings.has(it.pair.second))
    }
  }

  claim if after.are_one_animal(pair.first, pair.second) {
    before.are_one_animal(pair.first, pair.second) or before.is_across(pair, sightings)
  }

  if not before.are_one_animal(pair.first, pair.second) and not before.is_across(pair, sightings) {
    is_first_touched = any it in sightings { before.are_one_animal(it, pair.first) }
    world = setting_apart(before, if is_first_touched { pair.second } else { pair.first })
    prove every it in sightings { whale_in(world, it) == 0 }
    prove before.matches_true_in(world)
    prove after.matches_true_in(world)
    prove whale_in(world, pair.first) != whale_in(world, pair.second)
  }
}

// The world that has just two whales: this sighting's animal, and one for all the rest.
spec fn setting_apart(db: State, sighting: u32) -> List<u32> {
  claim every other: u32 {
    whale_in(result, other) == if db.are_one_animal(sighting, other) { 1 } else { 0 }
  }

  range_list(0, 1 << 32).map(it => if db.are_one_animal(sighting, u32.wrap(it)) { 1 } else { 0 })
}
