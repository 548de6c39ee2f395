// Which pairs of sightings are worth asking about.
import ../share/looks { Look, Overlap, are_similar }
import ./grouping { Grouping }
import ./judgments { Judgment }

pub data Pair { first: u32, second: u32 } where first < second

// Returns none if they're the same sighting.
pub fn Pair.between(one: u32, other: u32) -> Pair? {
  claim (result is none) == (one == other)
  claim if result is some(pair) { pair.has(one) and pair.has(other) }

  if one == other { none } else { Pair { first: min(one, other), second: max(one, other) } }
}

pub fn Pair.has(self, sighting: u32) -> Bool { @first == sighting or @second == sighting }

// Finds the first of `links` that runs between the animals of two of these sightings, and returns
// those two.
pub fn first_across(grouping: Grouping, sightings: [u32], links: [Pair]) -> Pair? {
  claim (result is none)
    == every it in links { not grouping.is_across(it.first, it.second, sightings) }
  claim if result is some(Pair { first, second }) {
    (one, other) = (grouping.animal_of(first), grouping.animal_of(second))
    sightings.has(first) and sightings.has(second) and one != other and any it in links {
      ends = (grouping.animal_of(it.first), grouping.animal_of(it.second))
      ends == (one, other) or ends == (other, one)
    }
  }

  by_animal = Map.of(sightings, it => (grouping.animal_of(it), it))
  for link in links {
    one = by_animal.get(grouping.animal_of(link.first)) else continue
    other = by_animal.get(grouping.animal_of(link.second)) else continue
    if one != other { return Pair.between(one, other) }
  }

  none
}

pub data PairCounts { similar: Int = 0, open: Int = 0 }

// Counts the similar pairs, and those of them whose answer isn't known yet.
pub fn count_pairs(looks: [Look], grouping: Grouping) -> PairCounts {
  claim never allocates  // There may be tens of millions of them.

  var counts = PairCounts {}
  for at, one in looks {
    for other in looks[at + 1..] {
      if not are_similar(one, other) { continue }
      counts.similar += 1
      if grouping.known_same(one.sighting, other.sighting) is none { counts.open += 1 }
    }
  }

  counts
}

pub spec fn is_similar_pair(looks: [Look], pair: Pair) -> Bool {
  any one in looks {
    any other in looks {
      one.sighting == pair.first and other.sighting == pair.second and are_similar(one, other)
    }
  }
}

// Counts the other open pairs that one more judgment would settle.
pub fn count_spared(looks: [Look], before: Grouping, judgment: Judgment) -> Int {
  after = Grouping(before.judgments + [judgment])
  asked = Pair.between(judgment.first, judgment.second)

  // Each such pair has a sighting in one of these two animals, and what's settled for one sighting
  // is settled for its whole animal. Those between the two are counted from the first.
  animals = [before.animal_of(judgment.first), before.animal_of(judgment.second)]
  var count = 0
  for animal in animals {
    members = looks.filter(it => before.animal_of(it.sighting) == animal)
    for other in looks {
      if before.animal_of(other.sighting) != animals[0]
          and after.known_same(animal, other.sighting) is not none
          and before.known_same(animal, other.sighting) is none {
        count += members.count(it => {
          are_similar(it, other) and Pair.between(it.sighting, other.sighting) != asked
        })
      }
    }
  }

  count
}

// A weak link's pair, and the share of their markings that both sightings have.
pub data Check { pair: Pair, share: Int }

// The order in which one volunteer is asked the pairs that are due to her.
pub data Queue {
  // A number that differs between volunteers.
  seed: u32,
  unsure_counts: Map<Pair, Size> = Map(),
}

pub fn Queue.times_unsure(self, pair: Pair) -> Int { @unsure_counts.get(pair) else 0 }

// Pairs that have stumped others go last. Otherwise the most alike go first, in bands of ten
// percent, since a match settles more than a difference does.
pub fn Queue.choose_open_pair(self, looks: [Look], is_wanted: pure fn(Pair) -> Bool) -> Pair? {
  claim if result is some(pair) { is_similar_pair(looks, pair) and is_wanted(pair) }

  claim every pair: Pair {
    if is_similar_pair(looks, pair) and is_wanted(pair) {
      result is some(chosen) and @times_unsure(chosen) <= @times_unsure(pair)
    }
  }

  claim never allocates  // There may be tens of millions of pairs to choose from.

  var best: Candidate? = none
  for at, one in looks {
    invariant @may_offer(best, looks, is_wanted)
    invariant every i in 0..at {
      every j in i + 1..looks.size { @is_no_worse(best, looks[i], looks[j], is_wanted) }
    }

    for next in at + 1..looks.size {
      invariant @may_offer(best, looks, is_wanted)
      invariant every i in 0..at {
        every j in i + 1..looks.size { @is_no_worse(best, looks[i], looks[j], is_wanted) }
      }

      invariant every j in at + 1..next { @is_no_worse(best, one, looks[j], is_wanted) }

      other = looks[next]
      if not are_similar(one, other) { continue }
      pair = Pair.between(one.sighting, other.sighting) else continue
      (band, turn) = (-(Overlap(one, other).percent() / 10), @shuffled(pair))

      // Most pairs would lose even if they had stumped nobody, which spares looking them up.
      if best is some(it) and it.place <= (0, band, turn) { continue }
      if not is_wanted(pair) { continue }
      place = (@times_unsure(pair), band, turn)
      if best is some(it) and it.place <= place { continue }
      best = Candidate { pair, place }
    }
  }

  best?.pair
}

// The one with the lowest place goes first.
data Candidate { pair: Pair, place: (Int, Int, u32) }

spec fn Queue.may_offer(
  self,
  best: Candidate?,
  looks: [Look],
  is_wanted: pure fn(Pair) -> Bool,
) -> Bool {
  if best is some(Candidate { pair, place }) {
    is_similar_pair(looks, pair) and is_wanted(pair) and place.0 == @times_unsure(pair)
  }
}

spec fn Queue.is_no_worse(
  self,
  best: Candidate?,
  one: Look,
  other: Look,
  is_wanted: pure fn(Pair) -> Bool,
) -> Bool {
  if are_similar(one, other)
      and Pair.between(one.sighting, other.sighting) is some(pair)
      and is_wanted(pair) {
    best is some(it) and it.place.0 <= @times_unsure(pair)
  }
}

// Here the least alike go first, since those matches are the likeliest to be wrong.
pub fn Queue.choose_check(self, checks: [Check]) -> Check? {
  claim (result is none) == checks.is_empty()
  claim if result is some(best) {
    checks.has(best) and every it in checks {
      (@times_unsure(best.pair), best.share) <= (@times_unsure(it.pair), it.share)
    }
  }

  checks.min_by(it => (@times_unsure(it.pair), it.share, @shuffled(it.pair)))
}

// Pairs that are about as alike come in a different order for each volunteer, so that people who
// are working at once seldom get the same one.
fn Queue.shuffled(self, pair: Pair) -> u32 {
  mixed = ((pair.first *% 0x9e37_79b1) ^ pair.second ^ @seed) *% 0x85eb_ca6b
  (mixed ^ (mixed >> 15)) *% 0xc2b2_ae35
}
