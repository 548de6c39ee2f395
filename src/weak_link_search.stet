// Finds the weak links in a list of matches: those whose sightings nobody else's matches join.
import ./judgments { whale_in }
import ./pairs { Pair }
import ./state { AnswerId }
import ./union_find { join, root_in, root_of }

pub data Match { id: AnswerId, pair: Pair, author_id: Str }

// Whether everyone else's matches could be true with its sightings being two whales.
pub spec fn is_weak_among(it: Match, matches: [Match]) -> Bool {
  any world: List<u32> { only_parts(world, it, matches) }
}

spec fn only_parts(world: [u32], it: Match, matches: [Match]) -> Bool {
  not is_one_whale(world, it.pair) and every other in matches {
    other.author_id == it.author_id or is_one_whale(world, other.pair)
  }
}

pub spec fn is_one_whale(world: [u32], pair: Pair) -> Bool {
  whale_in(world, pair.first) == whale_in(world, pair.second)
}

// Grouping the catalog afresh without each person would take too long once there are hundreds. So
// this joins the matches of half of the people once, for all of the other half, and so on.
pub fn weak_links_among(matches: [Match]) -> List<Match> {
  claim every it: Match {
    result.has(it) == (matches.has(it) and is_weak_among(it, matches))
  }

  var size: Size = 0
  for it in matches { size = max(size, Int(it.pair.second) + 1) }

  parents = List.filled_by(size, sighting => u32(sighting))
  weak_links_given(parents, matches.sorted_by(it => it.author_id))
}

// `parents` has joined the matches of everyone who has none here. These are in order of author.
// allow(may-not-terminate): each call gets fewer matches, and two levels halve them or end.
fn weak_links_given(take parents: List<u32>, matches: [Match]) -> List<Match> {
  claim every it: Match {
    result.has(it) == (matches.has(it) and is_weak_given(old parents, it, matches))
  }

  first = matches.first() else return []
  if matches.all(it => it.author_id == first.author_id) {
    spec world = world_of(parents)
    prove fits(world, parents)
    prove every it in matches {
      only_parts(world, it, matches)
        == (root_in(parents, it.pair.first) != root_in(parents, it.pair.second))
    }

    return matches.filter(it => root_of(parents, it.pair.first) != root_of(parents, it.pair.second))
  }

  (some_people, the_rest) = split_by_author(matches)
  weak_links_given(joining(copy parents, the_rest), some_people)
    + weak_links_given(joining(parents, some_people), the_rest)
}

// Splits them as near the middle as keeps each author's together, and leaves neither part empty.
fn split_by_author(matches: [Match]) -> (List<Match>, List<Match>) {
  claim every it: Match { matches.has(it) == (result.0.has(it) or result.1.has(it)) }
  claim every one in result.0 {
    every other in result.1 { one.author_id != other.author_id }
  }

  (first, middle) = (matches[0].author_id, matches[matches.size / 2].author_id)
  (
    matches.filter(it => it.author_id == first or it.author_id < middle),
    matches.filter(it => it.author_id != first and it.author_id >= middle),
  )
}

fn joining(take parents: List<u32>, matches: [Match]) -> List<u32> {
  claim every world: List<u32> {
    fits(world, result)
      == (fits(world, old parents) and every it in matches { is_one_whale(world, it.pair) })
  }

  for at, it in matches {
    invariant every world: List<u32> {
      fits(world, parents)
        == (fits(world, old parents)
          and every done in matches[..at] { is_one_whale(world, done.pair) })
    }

    join(edit parents, it.pair.first, it.pair.second)
  }

  parents
}

// Whether all the sightings in each of these sets are one whale.
spec fn fits(world: [u32], parents: [u32]) -> Bool {
  every sighting: u32 {
    whale_in(world, root_in(parents, sighting)) == whale_in(world, sighting)
  }
}

spec fn is_weak_given(parents: [u32], it: Match, matches: [Match]) -> Bool {
  any world: List<u32> { fits(world, parents) and only_parts(world, it, matches) }
}

// The world in which each set is a whale of its own.
spec fn world_of(parents: [u32]) -> List<u32> {
  claim every sighting: u32 { whale_in(result, sighting) == root_in(parents, sighting) }

  range_list(0, 1 << 32).map(sighting => root_in(parents, u32.wrap(sighting)))
}
