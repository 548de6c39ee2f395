// Why an animal that has no weak link would stay whole without any one person's answers.
part of statuses

proof fn nobody_holds_it_together(db: State, pair: Pair) {
  require not has_weak_link(db, pair.first) and db.are_one_animal(pair.first, pair.second)
  claim every user_id: Text { are_joined_without(db, user_id, pair) }

  prove every user_id: Text { are_joined_without(db, user_id, pair) } by {
    prove every world: List<u32> {
      if others_matches_true_in(world, db, user_id) { is_one_whale(world, pair) }
    } by {
      her_matches_follow(db, pair, user_id, world)
    }
  }
}

// A world that fits everyone else's matches fits hers too, within an animal that has no weak link.
proof fn her_matches_follow(db: State, pair: Pair, user_id: Str, world: List<u32>) {
  require not has_weak_link(db, pair.first) and db.are_one_animal(pair.first, pair.second)
  require others_matches_true_in(world, db, user_id)
  claim is_one_whale(world, pair)

  narrowed = only_within(world, db, pair.first)
  prove every id: AnswerId {
    if db.answers.row(id) is some(it) and it.is_standing_match() { is_one_whale(narrowed, it.pair) }
  } by {
    if db.answers.row(id) is some(it) and it.is_standing_match() {
      prove db.are_one_animal(it.pair.first, it.pair.second)
      prove db.are_one_animal(it.pair.first, pair.first)
        == db.are_one_animal(it.pair.second, pair.first)
      if db.are_one_animal(it.pair.first, pair.first) {
        prove not is_weak_pair(db, it.pair)
        prove are_joined_without(db, it.author_id, it.pair)
        prove is_one_whale(world, it.pair)
      }
    }
  }

  prove db.matches_true_in(narrowed)
  prove is_one_whale(narrowed, pair)
}

// The same world for this sighting's animal, with one whale for all the other sightings.
spec fn only_within(world: [u32], db: State, sighting: u32) -> List<u32> {
  claim every other: u32 {
    whale_in(result, other)
      == if db.are_one_animal(other, sighting) { whale_in(world, other) } else { 0 }
  }

  range_list(0, 1 << 32).map(it => if db.are_one_animal(u32.wrap(it), sighting) {
    whale_in(world, u32.wrap(it))
  } else {
    0
  })
}
