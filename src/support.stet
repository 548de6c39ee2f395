// Finds the matches that rest on one person: those whose sightings nobody else's matches join.
import ./judgments { whale_in }
import ./pairs { Pair }
import ./state { AnswerId }
import ./union_find { join, root_of }

pub data Match { id: AnswerId, pair: Pair, author_id: Str }

// Whether everyone else's matches could be true with its sightings being two whales.
pub spec fn rests_on_author(it: Match, matches: [Match]) -> Bool {
  any world: List<u32> { only_parts(world, it, matches) }
}

spec fn only_parts(world: [u32], it: Match, matches: [Match]) -> Bool {
  not is_one_whale(world, it.pair) and every other in matches {
    other.author_id == it.author_id or is_one_whale(world, other.pair)
  }
}

pub spec fn is_one_whale(world: [u32], pair: Pair) -> Bool {
  whale_in(world, pair.first) == whale_in(world, pair.second)
}

// Grouping the catalog afresh without each person would take too long once there are hundreds. So
// this joins the matches of half of the people once, for all of the other half, and so on.
pub fn unsupported(matches: [Match]) -> List<Match> {
  claim every it: Match {
    result.has(it) == (matches.has(it) and rests_on_author(it, matches))
  }

  var size: Size = 0
  for it in matches { size = max(size, Int(it.pair.second) + 1) }

  parents = List.filled_by(size, sighting => u32(sighting))
  unsupported_given(parents, matches.sorted_by(it => it.author_id))
}

// `parents` has joined the matches of everyone who has none here. These are in order of author.
// allow(may-not-terminate): each call gets fewer matches, and two levels halve them or end.
fn unsupported_given(take parents: List<u32>, matches: [Match]) -> List<Match> {
  first = matches.first() else return []
  if matches.all(it => it.author_id == first.author_id) {
    return matches.filter(it => root_of(parents, it.pair.first) != root_of(parents, it.pair.second))
  }

  (some_people, the_rest) = split_by_author(matches)
  unsupported_given(joining(copy parents, the_rest), some_people)
    + unsupported_given(joining(parents, some_people), the_rest)
}

// Splits them as near the middle as keeps each author's together, and leaves neither part empty.
fn split_by_author(matches: [Match]) -> (List<Match>, List<Match>) {
  (first, middle) = (matches[0].author_id, matches[matches.size / 2].author_id)
  (
    matches.filter(it => it.author_id == first or it.author_id < middle),
    matches.filter(it => it.author_id != first and it.author_id >= middle),
  )
}

fn joining(take parents: List<u32>, matches: [Match]) -> List<u32> {
  for it in matches { join(edit parents, it.pair.first, it.pair.second) }

  parents
}
