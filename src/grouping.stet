// Joins matched sightings into animals, and works out which other answers follow. Animals are never
// saved, but are worked out from the standing answers each time, so they can't be out of date.
import ./judgments {
  Judgment, all_true_in, can_add, can_all_be_true, follows_from, is_chain_of_matches, is_true_in,
  matches_true_in, whale_in,
}
import ./pairs { Pair }
import ./union_find { join, root_in, root_of }

// An animal goes by the lowest number among its sightings.
pub type Grouping {
  pub readonly judgments: List<Judgment>,
  animals: List<u32>,      // by sighting
  apart: Set<(u32, u32)>,  // pairs of animals that have been told apart
}
  claim are_the_animals(@animals, @judgments)
  claim every pair: (u32, u32) {
    @apart.has(pair) == any judgment in @judgments { tells_apart(@animals, judgment, pair) }
  }

// Every match is within one animal, and no sightings are joined that the matches don't force.
spec fn are_the_animals(animals: [u32], judgments: [Judgment]) -> Bool {
  matches_true_in(animals, judgments) and every world: List<u32> {
    if matches_true_in(world, judgments) {
      every sighting: u32 {
        whale_in(world, whale_in(animals, sighting)) == whale_in(world, sighting)
      }
    }
  }
}

spec fn tells_apart(animals: [u32], judgment: Judgment, pair: (u32, u32)) -> Bool {
  not judgment.is_same
    and whale_in(animals, judgment.first) == pair.0
    and whale_in(animals, judgment.second) == pair.1
}

pub fn Grouping.new(take judgments: List<Judgment>) -> Grouping {
  claim result.judgments == judgments

  animals = join_matches(judgments)
  var apart = Set<(u32, u32)>()
  for at, judgment in judgments {
    invariant every pair: (u32, u32) {
      apart.has(pair) == any done in judgments[..at] { tells_apart(animals, done, pair) }
    }

    if not judgment.is_same {
      apart.add((look_up(animals, judgment.first), look_up(animals, judgment.second)))
    }
  }

  Grouping { judgments, animals, apart }
}

fn look_up(animals: [u32], sighting: u32) -> u32 { animals.get(sighting) else sighting }

pub fn Grouping.animal_of(self, sighting: u32) -> u32 { look_up(@animals, sighting) }

// Whether no two sightings that were judged different are in one animal.
pub fn Grouping.is_consistent(self) -> Bool {
  claim result == can_all_be_true(@judgments)
  claim result == all_true_in(@animals, @judgments)

  @judgments.all(it => it.is_same or @animal_of(it.first) != @animal_of(it.second))
}

// Returns true if the answers show that these are one animal, false if they show that they aren't,
// and none if they leave it open.
pub fn Grouping.known_same(self, first: u32, second: u32) -> Bool? {
  spec same = Judgment { first, second, is_same: true }
  spec different = Judgment { first, second, is_same: false }
  claim (result == true) == (@animal_of(first) == @animal_of(second))
  claim if result == true { follows_from(@judgments, same) }
  claim if result == false { follows_from(@judgments, different) }
  claim if result == false {
    any it in @judgments { @tells_apart(it, first, second) }
  }

  claim if result is none and can_all_be_true(@judgments) {
    can_add(@judgments, same) and can_add(@judgments, different)
  }

  (one, other) = (@animal_of(first), @animal_of(second))
  if one == other { return true }
  if @apart.has((one, other)) or @apart.has((other, one)) { return false }

  // These two worlds fit all the answers so far, and the pair is one whale in only the second.
  proof if can_all_be_true(@judgments) {
    prove all_true_in(@animals, @judgments) and is_true_in(@animals, different)
    spec joined = merged(@animals, one, other)
    prove all_true_in(joined, @judgments) and is_true_in(joined, same)
  }

  none
}

// Whether it's a "different" between these two sightings' animals.
pub spec fn Grouping.tells_apart(self, judgment: Judgment, first: u32, second: u32) -> Bool {
  (one, other) = (@animal_of(first), @animal_of(second))
  tells_apart(@animals, judgment, (one, other)) or tells_apart(@animals, judgment, (other, one))
}

pub spec fn Grouping.is_with_any(self, sighting: u32, others: [u32]) -> Bool {
  any it in others { @animal_of(it) == @animal_of(sighting) }
}

// Whether these are in two animals, each of which has one of the sightings.
pub spec fn Grouping.is_across(self, first: u32, second: u32, sightings: [u32]) -> Bool {
  @animal_of(first) != @animal_of(second)
    and @is_with_any(first, sightings)
    and @is_with_any(second, sightings)
}

// Finds the first of `links` that runs between the animals of two of these sightings, and returns
// those two.
pub fn Grouping.first_across(self, sightings: [u32], links: [Pair]) -> Pair? {
  claim (result is none) == every it in links { not @is_across(it.first, it.second, sightings) }
  claim if result is some(Pair { first, second }) {
    (one, other) = (@animal_of(first), @animal_of(second))
    sightings.has(first) and sightings.has(second) and one != other and any it in links {
      ends = (@animal_of(it.first), @animal_of(it.second))
      ends == (one, other) or ends == (other, one)
    }
  }

  by_animal = Map.of(sightings, it => (@animal_of(it), it))
  for link in links {
    one = by_animal.get(@animal_of(link.first)) else continue
    other = by_animal.get(@animal_of(link.second)) else continue
    if one != other { return Pair.between(one, other) }
  }

  none
}

// Whether this answer can stand beside the others. No fair answer is refused.
pub fn Grouping.allows(self, judgment: Judgment) -> Bool {
  claim if can_all_be_true(@judgments) { result == can_add(@judgments, judgment) }

  @known_same(judgment.first, judgment.second) != not judgment.is_same
}

// The world in which the whale `from` turns out to be the whale `into`.
spec fn merged(world: [u32], from: u32, into: u32) -> List<u32> {
  claim every sighting: u32 {
    whale_in(result, sighting)
      == if whale_in(world, sighting) == from { into } else { whale_in(world, sighting) }
  }

  range_list(0, 1 << 32).map(sighting => {
    whale = whale_in(world, u32.wrap(sighting))
    if whale == from { into } else { whale }
  })
}

fn join_matches(judgments: [Judgment]) -> List<u32> {
  claim are_the_animals(result, judgments)

  var size: Size = 0
  for judgment in judgments {
    size = max(size, Int(max(judgment.first, judgment.second)) + 1)
  }

  var parents = List.filled_by(size, sighting => u32(sighting))
  for at, judgment in judgments {
    invariant parents.size == size
    invariant every done in judgments[..at] {
      if done.is_same {
        root_in(parents, done.first) == root_in(parents, done.second)
      }
    }

    invariant every world: List<u32> {
      if matches_true_in(world, judgments) {
        every sighting: u32 {
          whale_in(world, root_in(parents, sighting)) == whale_in(world, sighting)
        }
      }
    }

    if judgment.is_same { join(edit parents, judgment.first, judgment.second) }
  }

  List.filled_by(size, sighting => root_of(parents, u32(sighting)))
}

// ## What that means for the catalog

pub proof fn a_chain_of_matches_is_one_animal(grouping: Grouping, chain: [u32]) {
  require chain.size > 0 and is_chain_of_matches(grouping.judgments, chain)
  claim grouping.animal_of(chain[0]) == grouping.animal_of(chain[chain.size - 1])

  if chain.size > 1 {
    a_chain_of_matches_is_one_animal(grouping, chain[..chain.size - 1])
  }
}

pub proof fn different_sightings_are_never_one_animal(grouping: Grouping, judgment: Judgment) {
  require can_all_be_true(grouping.judgments)
  require grouping.judgments.has(judgment) and not judgment.is_same
  claim grouping.animal_of(judgment.first) != grouping.animal_of(judgment.second)
}

// With no matches left, for example, each sighting is an animal of its own again.
pub proof fn only_matches_join_sightings(grouping: Grouping, first: u32, second: u32) {
  require grouping.animal_of(first) == grouping.animal_of(second)
  claim every world: List<u32> {
    if matches_true_in(world, grouping.judgments) {
      whale_in(world, first) == whale_in(world, second)
    }
  }
}

pub proof fn only_a_match_gives_company(grouping: Grouping, sighting: u32) {
  claim (any it in grouping.judgments {
    it.is_same and (it.first == sighting or it.second == sighting)
  })
    or every other: u32 {
      other == sighting or grouping.animal_of(other) != grouping.animal_of(sighting)
    }

  if not any it in grouping.judgments {
    it.is_same and (it.first == sighting or it.second == sighting)
  } {
    prove matches_true_in(alone(sighting), grouping.judgments)
  }
}

// The world that has just two whales: this sighting's, and one for all the rest.
spec fn alone(sighting: u32) -> List<u32> {
  claim every other: u32 {
    whale_in(result, other) == if other == sighting { 1 } else { 0 }
  }

  range_list(0, 1 << 32).map(it => if u32.wrap(it) == sighting { 1 } else { 0 })
}
