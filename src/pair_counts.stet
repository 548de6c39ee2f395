// Counts pairs of similar sightings, without ever listing them.
import ../share/looks { Look, are_similar }
import ./grouping { Grouping }
import ./judgments { Judgment }
import ./pairs { Pair }

pub data PairCounts { similar: Int = 0, open: Int = 0 }

// Counts the similar pairs, and those of them whose answer isn't known yet.
pub fn count_pairs(looks: [Look], grouping: Grouping) -> PairCounts {
  claim never allocates  // There may be tens of millions of them.

  var counts = PairCounts {}
  for at, one in looks {
    for other in looks[at + 1..] {
      if not are_similar(one, other) { continue }
      counts.similar += 1
      if grouping.known_same(one.sighting, other.sighting) is none { counts.open += 1 }
    }
  }

  counts
}

// Counts the other open pairs that one more judgment would settle.
pub fn count_spared(looks: [Look], before: Grouping, judgment: Judgment) -> Int {
  after = Grouping(before.judgments + [judgment])
  asked = Pair.between(judgment.first, judgment.second)

  // Each such pair has a sighting in one of these two animals, and what's settled for one sighting
  // is settled for its whole animal. Those between the two are counted from the first.
  animals = [before.animal_of(judgment.first), before.animal_of(judgment.second)]
  var count = 0
  for animal in animals {
    members = looks.filter(it => before.animal_of(it.sighting) == animal)
    for other in looks {
      if before.animal_of(other.sighting) != animals[0]
          and after.known_same(animal, other.sighting) is not none
          and before.known_same(animal, other.sighting) is none {
        count += members.count(it => {
          are_similar(it, other) and Pair.between(it.sighting, other.sighting) != asked
        })
      }
    }
  }

  count
}
