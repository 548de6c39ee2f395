// Why matching one selected sighting of each animal is enough, and why none of those is refused.
part of same_whale

// Whether the only change is that she has matched `first` with each of `rest`.
spec fn adds_matches(first: u32, rest: [u32], user_id: Str, before: State, after: State) -> Bool {
  after.answers.size() == before.answers.size() + rest.size
    and (every second in rest { after.stands(Judgment { first, second, is_same: true }) })
    and every id: AnswerId {
      if before.answers.row(id) is some(it) {
        after.answers.row(id) == it
      } else if after.answers.row(id) is some(it) {
        it.author_id == user_id
          and it.is_standing_match()
          and it.pair.first == first
          and rest.has(it.pair.second)
      } else {
        true
      }
    }
}

spec fn keeps_others_disputes(user_id: Str, before: State, after: State) -> Bool {
  every key: DisputeKey {
    key.2 == user_id
      or (identical(after.disputes.row(key), before.disputes.row(key))
        and identical(after.past_disputes.row(key), before.past_disputes.row(key)))
  }
}

spec fn could_be_one_whale(db: State, chosen: [u32]) -> Bool {
  chosen.size > 0 and any world: List<u32> {
    db.answers_true_in(world)
      and every it in chosen { whale_in(world, it) == whale_in(world, chosen[0]) }
  }
}

proof fn nothing_keeps_them_apart(db: State, grouping: Grouping, chosen: [u32]) {
  require chosen.size > 0 and db.answers_agree() and db.has_animals_of(grouping)
  require every id: AnswerId {
    if db.answers.row(id)?.judgment() is some(it) { grouping.judgments.has(it) }
  }

  require every it in grouping.judgments { db.stands(it) }
  require every it in grouping.judgments {
    it.is_same or not grouping.is_across(it.first, it.second, chosen)
  }

  claim could_be_one_whale(db, chosen)

  world = joining(grouping, chosen)
  prove every it in grouping.judgments { is_true_in(world, it) } by {
    prove db.are_one_animal(it.first, it.second) == it.is_same
  }
}

// The world in which these sightings' animals are one whale, and every other is a whale of its own.
spec fn joining(grouping: Grouping, chosen: [u32]) -> List<u32> {
  require chosen.size > 0
  claim every it: u32 {
    whale_in(result, it)
      == grouping.animal_of(if grouping.is_with_any(it, chosen) { chosen[0] } else { it })
  }

  range_list(0, 1 << 32).map(it => {
    grouping.animal_of(
      if grouping.is_with_any(u32.wrap(it), chosen) { chosen[0] } else { u32.wrap(it) }
    )
  })
}

proof fn the_chosen_stand_for_all(
  db: State,
  grouping: Grouping,
  numbers: [u32],
  chosen: [u32],
  user_id: Str,
) {
  require db.has_animals_of(grouping) and chosen.size > 0
  require every it in chosen { is_first_of_its_animal(it, numbers, grouping) }
  require every it in numbers { grouping.is_with_any(it, chosen) }
  require every i in 0..chosen.size {
    every j in 0..i { chosen[j] < chosen[i] }
  }

  claim every it in numbers {
    any one in chosen { db.are_one_animal(one, it) }
  }

  claim every it: Pair { db.is_across(it, numbers) == db.is_across(it, chosen) }
  claim every it: Pair {
    is_needed(it, numbers, db) == (it.first == chosen[0] and chosen[1..].has(it.second))
  }

  claim every it: Pair {
    if is_needed(it, numbers, db) and db.was_doubted_between(user_id, it) {
      is_barred_from_same_whale(user_id, numbers, db)
    }
  }

  prove every it in chosen { chosen[0] <= it }
  prove every it in numbers { chosen[0] <= it }
}

proof fn they_end_up_together(before: State, after: State, chosen: [u32], sighting: u32) {
  require chosen.size > 0 and any it in chosen { before.are_one_animal(it, sighting) }
  require every second in chosen[1..] {
    after.stands(Judgment { first: chosen[0], second, is_same: true })
  }

  require every id: AnswerId {
    if before.answers.row(id) is some(it) { after.answers.row(id) == it }
  }

  claim after.are_one_animal(chosen[0], sighting)
}
