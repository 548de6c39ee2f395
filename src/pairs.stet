// Which pairs of sightings are worth asking about.
import ../share/whales { Marking, Side }
import ./grouping { Grouping }
import ./judgments { Judgment, can_add, can_all_be_true }

pub data Pair { first: u32, second: u32 } where first < second

// Returns none if they're the same sighting.
pub fn Pair.between(one: u32, other: u32) -> Pair? {
  claim (result is none) == (one == other)
  claim if result is some(pair) { pair.has(one) and pair.has(other) }

  if one == other { none } else { Pair { first: min(one, other), second: max(one, other) } }
}

pub fn Pair.has(self, sighting: u32) -> Bool { @first == sighting or @second == sighting }

// Finds the first of `links` that runs between the animals of two of these sightings, and returns
// those two.
pub fn first_across(grouping: Grouping, sightings: [u32], links: [Pair]) -> Pair? {
  claim (result is none)
    == every it in links { not grouping.is_across(it.first, it.second, sightings) }
  claim if result is some(Pair { first, second }) {
    (one, other) = (grouping.animal_of(first), grouping.animal_of(second))
    sightings.has(first) and sightings.has(second) and one != other and any it in links {
      ends = (grouping.animal_of(it.first), grouping.animal_of(it.second))
      ends == (one, other) or ends == (other, one)
    }
  }

  by_animal = Map.of(sightings, it => (grouping.animal_of(it), it))
  for link in links {
    one = by_animal.get(grouping.animal_of(link.first)) else continue
    other = by_animal.get(grouping.animal_of(link.second)) else continue
    if one != other { return Pair.between(one, other) }
  }

  none
}

// What sightings are compared by. Every two are compared, so the markings are kept as bits.
pub data Look { sighting: u32, side: Side, markings: u32 }

pub fn Look.new(sighting: u32, side: Side, markings: [Marking]) -> Look {
  claim result.sighting == sighting and result.side == side
  claim are_the_bits(result.markings, markings)

  var bits: u32 = 0
  for at, marking in markings {
    invariant are_the_bits(bits, markings[..at])

    bits |= u32(1) << Int(marking)
  }

  Look { sighting, side, markings: bits }
}

spec fn has_bit(bits: u32, marking: Marking) -> Bool { ((bits >> Int(marking)) & 1) == 1 }

pub spec fn are_the_bits(bits: u32, markings: [Marking]) -> Bool {
  bits >> Marking.all.size == 0
    and every marking: Marking { has_bit(bits, marking) == markings.has(marking) }
}

pub spec fn count_in_both(one: [Marking], other: [Marking]) -> Int {
  Marking.all.count(it => one.has(it) and other.has(it))
}

pub spec fn count_in_either(one: [Marking], other: [Marking]) -> Int {
  Marking.all.count(it => one.has(it) or other.has(it))
}

proof fn counting_bits(bits: u32) {
  require bits >> Marking.all.size == 0
  claim bits.count_ones() == Marking.all.count(it => has_bit(bits, it))
}

pub proof fn bits_count_markings(a: u32, one: [Marking], b: u32, other: [Marking]) {
  require are_the_bits(a, one) and are_the_bits(b, other)
  claim (a & b).count_ones() == count_in_both(one, other)
  claim (a | b).count_ones() == count_in_either(one, other)

  counting_bits(a & b)
  counting_bits(a | b)
  prove every it: Marking { has_bit(a & b, it) == (one.has(it) and other.has(it)) }
  prove every it: Marking { has_bit(a | b, it) == (one.has(it) or other.has(it)) }
}

pub proof fn bits_compare_markings(a: u32, one: [Marking], b: u32, other: [Marking]) {
  require are_the_bits(a, one) and are_the_bits(b, other)
  claim (a == b) == every it: Marking { one.has(it) == other.has(it) }

  counting_bits(a ^ b)
  prove every it: Marking { has_bit(a ^ b, it) == (one.has(it) != other.has(it)) }
  prove (a == b) == ((a ^ b).count_ones() == 0)
}

// Whether they show the same side, and both have at least half of the markings that either has.
pub fn are_similar(one: Look, other: Look) -> Bool {
  claim if result { one.side == other.side }

  one.side == other.side
    and 2 * (one.markings & other.markings).count_ones()
      >= (one.markings | other.markings).count_ones()
}

// The percentage of their markings that both have.
pub fn likeness(one: Look, other: Look) -> Int {
  either = (one.markings | other.markings).count_ones()
  if either == 0 { 0 } else { 100 * (one.markings & other.markings).count_ones() / either }
}

// How many markings two sightings both have, out of all that either has.
pub data Overlap { both: Int, either: Int }

pub fn Overlap.new(one: Look, other: Look) -> Overlap {
  Overlap {
    both: (one.markings & other.markings).count_ones(),
    either: (one.markings | other.markings).count_ones(),
  }
}

// In millionths, since a percentage can't tell 9 of 10 from 10 of 11.
pub fn Overlap.share(self) -> Int {
  if @either == 0 { 0 } else { 1_000_000 * @both / @either }
}

pub data Candidate { pair: Pair, likeness: Int }

// Returns the similar pairs whose answer isn't known yet.
pub fn open_pairs(looks: [Look], grouping: Grouping) -> List<Candidate> {
  // Either answer is still possible for each of them.
  claim every it in result { is_open(grouping.judgments, it.pair) }
  claim every it in result { is_similar_pair(looks, it.pair) }

  // No similar pair is left out unless its answer is known.
  claim every one in looks {
    every other in looks { is_listed_if_open(result, grouping, one, other) }
  }

  var open = List<Candidate>()
  for one in looks {
    for other in looks {
      if one.sighting < other.sighting
          and are_similar(one, other)
          and grouping.known_same(one.sighting, other.sighting) is none {
        pair = Pair { first: one.sighting, second: other.sighting }
        open.push(Candidate { pair, likeness: likeness(one, other) })
      }
    }
  }

  open
}

pub spec fn is_open(judgments: [Judgment], pair: Pair) -> Bool {
  if can_all_be_true(judgments) {
    can_add(judgments, Judgment { first: pair.first, second: pair.second, is_same: true })
      and can_add(judgments, Judgment { first: pair.first, second: pair.second, is_same: false })
  }
}

pub spec fn is_similar_pair(looks: [Look], pair: Pair) -> Bool {
  any one in looks {
    any other in looks {
      one.sighting == pair.first and other.sighting == pair.second and are_similar(one, other)
    }
  }
}

spec fn is_listed_if_open(open: [Candidate], grouping: Grouping, one: Look, other: Look) -> Bool {
  if one.sighting < other.sighting
      and are_similar(one, other)
      and grouping.known_same(one.sighting, other.sighting) is none {
    any it in open {
      it.pair.first == one.sighting and it.pair.second == other.sighting
    }
  }
}

// Counts the other open pairs that one more judgment would settle.
pub fn count_spared(looks: [Look], before: Grouping, judgment: Judgment) -> Int {
  after = Grouping(before.judgments + [judgment])
  asked = Pair.between(judgment.first, judgment.second)

  // Each such pair has a sighting in one of these two animals, and what's settled for one sighting
  // is settled for its whole animal. Those between the two are counted from the first.
  animals = [before.animal_of(judgment.first), before.animal_of(judgment.second)]
  var count = 0
  for animal in animals {
    members = looks.filter(it => before.animal_of(it.sighting) == animal)
    for other in looks {
      if before.animal_of(other.sighting) != animals[0]
          and after.known_same(animal, other.sighting) is not none
          and before.known_same(animal, other.sighting) is none {
        count += members.count(it => {
          are_similar(it, other) and Pair.between(it.sighting, other.sighting) != asked
        })
      }
    }
  }

  count
}

// A weak link's pair, and the share of their markings that both sightings have.
pub data Check { pair: Pair, share: Int }

// What decides which pair one volunteer is asked next.
pub data Queue {
  // A number that differs between volunteers.
  seed: u32,
  not_for_her: Set<Pair> = Set(),
  unsure_counts: Map<Pair, Int> = Map(),
}

pub fn Queue.times_unsure(self, pair: Pair) -> Int { @unsure_counts.get(pair) else 0 }

// Pairs that have stumped others go last. Otherwise the most alike go first, since a match settles
// more than a difference does.
pub fn Queue.choose(self, open: [Candidate]) -> Pair? {
  claim if result is some(pair) {
    not @not_for_her.has(pair) and any it in open { it.pair == pair }
  }

  claim (result is none) == every it in open { @not_for_her.has(it.pair) }
  claim if result is some(pair) {
    every it in open {
      @not_for_her.has(it.pair) or @times_unsure(pair) <= @times_unsure(it.pair)
    }
  }

  offered = open.filter(it => not @not_for_her.has(it.pair))
  best = try offered.min_by(it => (@times_unsure(it.pair), -(it.likeness / 10), @shuffled(it.pair)))
  best.pair
}

// Here the least alike go first, since those matches are the likeliest to be wrong.
pub fn Queue.choose_check(self, checks: [Check]) -> Check? {
  claim (result is none) == every it in checks { @not_for_her.has(it.pair) }
  claim if result is some(best) {
    checks.has(best) and not @not_for_her.has(best.pair) and every it in checks {
      @not_for_her.has(it.pair)
        or (@times_unsure(best.pair), best.share) <= (@times_unsure(it.pair), it.share)
    }
  }

  offered = checks.filter(it => not @not_for_her.has(it.pair))
  offered.min_by(it => (@times_unsure(it.pair), it.share, @shuffled(it.pair)))
}

// Pairs that are about as alike come in a different order for each volunteer, so that people who
// are working at once seldom get the same one.
fn Queue.shuffled(self, pair: Pair) -> u32 {
  mixed = ((pair.first *% 0x9e37_79b1) ^ pair.second ^ @seed) *% 0x85eb_ca6b
  (mixed ^ (mixed >> 15)) *% 0xc2b2_ae35
}
