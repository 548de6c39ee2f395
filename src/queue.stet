// The order in which one volunteer is asked the pairs that are due to her.
import ../share/looks { Look, Overlap, are_similar }
import ./pairs { Pair }

pub data Queue {
  // A number that differs between volunteers.
  seed: u32,
  unsure_counts: Map<Pair, Size> = Map(),
}

pub fn Queue.times_unsure(self, pair: Pair) -> Int { @unsure_counts.get(pair) else 0 }

// An open pair's rank in the queue. These are compared in order, and the lowest goes first. So
// pairs that have stumped others go last, and otherwise the most alike go first, since a match
// settles more than a difference does.
data Rank { times_unsure: Int, band: Int, turn: u32 }

Rank is Ordered

// It's 0 for 100% of their markings in common, 1 for 90 to 99%, 2 for 80 to 89%, and so on.
fn band_of(overlap: Overlap) -> Int { 10 - overlap.parts_in(10) }

data Candidate { pair: Pair, rank: Rank }

// Returns the similar pair with the lowest rank, among those that are wanted.
pub fn Queue.choose_open_pair(self, looks: [Look], is_wanted: pure fn(Pair) -> Bool) -> Pair? {
  claim if result is some(pair) { is_similar_pair(looks, pair) and is_wanted(pair) }

  claim every pair: Pair {
    if is_similar_pair(looks, pair) and is_wanted(pair) {
      result is some(chosen) and @times_unsure(chosen) <= @times_unsure(pair)
    }
  }

  claim never allocates  // There may be tens of millions of pairs to choose from.

  var best: Candidate? = none
  for at, one in looks {
    invariant @may_offer(best, looks, is_wanted)
    invariant every i in 0..at {
      every j in i + 1..looks.size { @is_no_worse(best, looks[i], looks[j], is_wanted) }
    }

    for next in at + 1..looks.size {
      invariant @may_offer(best, looks, is_wanted)
      invariant every i in 0..at {
        every j in i + 1..looks.size { @is_no_worse(best, looks[i], looks[j], is_wanted) }
      }

      invariant every j in at + 1..next { @is_no_worse(best, one, looks[j], is_wanted) }

      other = looks[next]
      if not are_similar(one, other) { continue }
      pair = Pair.between(one.sighting, other.sighting) else continue
      (band, turn) = (band_of(Overlap(one, other)), @shuffled(pair))

      // Most pairs would lose even if they had stumped nobody, which spares looking them up.
      if best is some(it) and it.rank <= Rank { times_unsure: 0, band, turn } { continue }
      if not is_wanted(pair) { continue }
      rank = Rank { times_unsure: @times_unsure(pair), band, turn }
      if best is some(it) and it.rank <= rank { continue }
      best = Candidate { pair, rank }
    }
  }

  best?.pair
}

// A weak link's pair, and the share of their markings that both sightings have.
pub data Check { pair: Pair, share: Int }

// Here the least alike go first, since those matches are the likeliest to be wrong.
pub fn Queue.choose_check(self, checks: [Check]) -> Check? {
  claim (result is none) == checks.is_empty()
  claim if result is some(best) {
    checks.has(best) and every it in checks {
      (@times_unsure(best.pair), best.share) <= (@times_unsure(it.pair), it.share)
    }
  }

  checks.min_by(it => (@times_unsure(it.pair), it.share, @shuffled(it.pair)))
}

// Pairs that are about as alike come in a different order for each volunteer, so that people who
// are working at once seldom get the same one.
fn Queue.shuffled(self, pair: Pair) -> u32 {
  mixed = ((pair.first *% 0x9e37_79b1) ^ pair.second ^ @seed) *% 0x85eb_ca6b
  (mixed ^ (mixed >> 15)) *% 0xc2b2_ae35
}

// ## For the proof of choose_open_pair

pub spec fn is_similar_pair(looks: [Look], pair: Pair) -> Bool {
  any one in looks {
    any other in looks {
      one.sighting == pair.first and other.sighting == pair.second and are_similar(one, other)
    }
  }
}

spec fn Queue.may_offer(
  self,
  best: Candidate?,
  looks: [Look],
  is_wanted: pure fn(Pair) -> Bool,
) -> Bool {
  if best is some(Candidate { pair, rank }) {
    is_similar_pair(looks, pair) and is_wanted(pair) and rank.times_unsure == @times_unsure(pair)
  }
}

spec fn Queue.is_no_worse(
  self,
  best: Candidate?,
  one: Look,
  other: Look,
  is_wanted: pure fn(Pair) -> Bool,
) -> Bool {
  if are_similar(one, other)
      and Pair.between(one.sighting, other.sighting) is some(pair)
      and is_wanted(pair) {
    best is some(it) and it.rank.times_unsure <= @times_unsure(pair)
  }
}
