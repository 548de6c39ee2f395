// Once a researcher has doubted someone's "same" or "different", those two animals are left to
// others. This is worked out from the answers each time, so it follows them as they join and split.
import ./grouping { Grouping }
import ./pairs { Pair }
import ./state { Answer, Cause, State }

// The pairs of animals that one person was doubted about. A removed sighting is an animal by itself
// that's in no pair, so removing one ends the bar.
pub type Doubts { grouping: Grouping, animals: Set<Pair> }

pub fn Doubts.new(db: State, user_id: Str, own: [Answer]) -> Doubts {
  proved require db.are_answers_by(user_id, own)
  claim every pair: Pair { result.cover(pair) == db.was_doubted_between(user_id, pair) }

  doubted = doubted_pairs(db, user_id, own)

  // Most people have never been doubted, so their calls needn't group the catalog again.
  grouping = if doubted.is_empty() { Grouping([]) } else { db.grouping() }
  animals = Set.of(doubted.filter_map(it => animals_of(grouping, it)))
  prove every pair: Pair {
    (animals_of(grouping, pair) is some(it) and animals.has(it))
      == (not db.are_one_animal(pair.first, pair.second)
        and any it in doubted { db.are_of_same_animals(it, pair) })
  }

  Doubts { grouping, animals }
}

pub fn Doubts.cover(self, pair: Pair) -> Bool {
  animals_of(@grouping, pair) is some(it) and @animals.has(it)
}

// Returns two of these sightings that a doubt keeps her from joining, if there are any.
pub fn pair_among(db: State, user_id: Str, sightings: [u32]) -> Pair? {
  claim (result is none) == every it: Pair {
    not (db.was_doubted_about(user_id, it) and db.is_across(it, sightings))
  }

  db.grouping().first_across(sightings, doubted_pairs(db, user_id, db.answers_by(user_id)))
}

// Returns the animals that hold both sightings of a doubted answer of hers, which she doesn't
// check.
pub fn animals_doubted_within(
  db: State,
  grouping: Grouping,
  user_id: Str,
  own: [Answer],
) -> Set<u32> {
  proved require db.has_animals_of(grouping) and db.are_answers_by(user_id, own)
  claim every it: u32 {
    result.has(grouping.animal_of(it)) == db.was_doubted_within(user_id, it)
  }

  doubted = doubted_pairs(db, user_id, own).filter(it => animals_of(grouping, it) is none)
  Set.of(doubted.map(it => grouping.animal_of(it.first)))
}

fn doubted_pairs(db: State, user_id: Str, own: [Answer]) -> List<Pair> {
  proved require db.are_answers_by(user_id, own)
  claim every pair: Pair { result.has(pair) == db.was_doubted_about(user_id, pair) }

  own
    .filter(it => it.verdict != :unsure and it.withdrawal?.cause == Cause.doubted)
    .map(it => it.pair)
}

// Returns none if both sightings are in one animal.
fn animals_of(grouping: Grouping, pair: Pair) -> Pair? {
  Pair.between(grouping.animal_of(pair.first), grouping.animal_of(pair.second))
}
