// How far each animal can be trusted.
part proofs/statuses

import ../share/whales { AnimalStatus }
import ./disputes { is_disputed }
import ./grouping { Grouping, only_a_match_gives_company }
import ./judgments { whale_in }
import ./pairs { Pair }
import ./state { AnswerId, SightingNumber, State }
import ./weak_link_search { is_one_whale }
import ./weak_links { WeakLink, are_joined_without, is_weak_pair, others_matches_true_in }

pub type Statuses {
  pub readonly grouping: Grouping,
  pub readonly weak_links: List<WeakLink>,

  // These are sets of animals.
  resighted: Set<SightingNumber>,
  disputed: Set<SightingNumber>,
  unconfirmed: Set<SightingNumber>,
}

spec fn status_in(db: State, sighting: SightingNumber) -> AnimalStatus {
  if not is_resighted(db, sighting) {
    :seen_once
  } else if has_dispute(db, sighting) {
    :disputed
  } else if has_weak_link(db, sighting) {
    :unconfirmed
  } else {
    :confirmed
  }
}

spec fn is_resighted(db: State, sighting: SightingNumber) -> Bool {
  any other: SightingNumber { other != sighting and db.are_one_animal(other, sighting) }
}

spec fn has_dispute(db: State, sighting: SightingNumber) -> Bool {
  any pair: Pair {
    is_disputed(db, pair) and db.are_one_animal(pair.first, sighting)
  }
}

spec fn has_weak_link(db: State, sighting: SightingNumber) -> Bool {
  any pair: Pair {
    is_weak_pair(db, pair) and db.are_one_animal(pair.first, sighting)
  }
}

pub fn Statuses.new(db: State) -> Statuses {
  claim every sighting: SightingNumber { result.of(sighting) == status_in(db, sighting) }

  // A confirmed animal would stay whole if all of any one person's answers were withdrawn.
  claim every pair: Pair {
    if result.of(pair.first) == :confirmed and db.are_one_animal(pair.first, pair.second) {
      every user_id: Text { are_joined_without(db, user_id, pair) }
    }
  }

  (grouping, links) = (db.grouping(), weak_links.all(db))
  resighted = resighted_animals(db, grouping)
  disputed_pairs = disputes.disputed_pairs(db, grouping).into_list()
  weak_pairs = links.map(it => it.pair)
  prove every pair: Pair { disputed_pairs.has(pair) == is_disputed(db, pair) }
  prove every pair: Pair { weak_pairs.has(pair) == is_weak_pair(db, pair) }
  disputed = animals_with(db, grouping, disputed_pairs)
  unconfirmed = animals_with(db, grouping, weak_pairs)
  prove every it: u32 { disputed.has(grouping.animal_of(it)) == has_dispute(db, it) }
  prove every it: u32 {
    unconfirmed.has(grouping.animal_of(it)) == has_weak_link(db, it)
  }

  prove every pair: Pair {
    if not has_weak_link(db, pair.first) and db.are_one_animal(pair.first, pair.second) {
      every user_id: Text { are_joined_without(db, user_id, pair) }
    }
  } by {
    nobody_holds_it_together(db, pair)
  }

  Statuses { grouping, weak_links: links, resighted, disputed, unconfirmed }
}

fn animals_with(db: State, grouping: Grouping, within: [Pair]) -> Set<SightingNumber> {
  proved require db.has_animals_of(grouping)
  claim every it: u32 {
    result.has(grouping.animal_of(it)) == any pair in within { db.are_one_animal(pair.first, it) }
  }

  Set.of(within.map(it => grouping.animal_of(it.first)))
}

fn resighted_animals(db: State, grouping: Grouping) -> Set<SightingNumber> {
  proved require db.has_animals_of(grouping)
  proved require every judgment in grouping.judgments { db.stands(judgment) }
  claim every it: u32 { result.has(grouping.animal_of(it)) == is_resighted(db, it) }

  matches = grouping.judgments.filter(it => it.is_same)
  prove every it in matches {
    every other: u32 {
      if grouping.animal_of(other) == grouping.animal_of(it.first) { is_resighted(db, other) }
    }
  }

  prove every it: u32 {
    if is_resighted(db, it) {
      any found in matches { found.first == it or found.second == it }
    }
  } by {
    only_a_match_gives_company(grouping, it)
  }

  Set.of(matches.map(it => grouping.animal_of(it.first)))
}

// The status of this sighting's animal.
pub fn Statuses.of(self, sighting: SightingNumber) -> AnimalStatus {
  animal = @grouping.animal_of(sighting)
  if not @resighted.has(animal) { return :seen_once }
  if @disputed.has(animal) { return :disputed }
  if @unconfirmed.has(animal) { :unconfirmed } else { :confirmed }
}
