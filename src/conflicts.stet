// Explains why an answer can't stand, by the fewest earlier answers that rule it out.
import ./judgments { Judgment }

// A sighting that the search has reached, and whether it passed a "different" on the way there.
data Stop { sighting: u32, has_crossed: Bool }

// Returns the positions of the judgments that rule out `refused`, in order from its first sighting
// to its second. "Different" is ruled out by a chain of matches, and "same" by such a chain with
// one "different" in it. The list is empty if there's no conflict.
pub fn chain_against(judgments: [Judgment], refused: Judgment) -> List<Int> {
  start = Stop { sighting: refused.first, has_crossed: false }
  goal = Stop { sighting: refused.second, has_crossed: refused.is_same }
  reached_by = search_from(start, judgments)
  var chain = List<Int>(), stop = goal
  while stop != start and reached_by.get(stop) is some((previous, position)) {
    chain.push(position)
    stop = previous
  }

  chain.reversed()
}

// For each stop, returns the one before it on a shortest way there, and the judgment between them.
fn search_from(start: Stop, judgments: [Judgment]) -> Map<Stop, (Stop, Int)> {
  links = links_by_sighting(judgments)
  var reached_by = Map<Stop, (Stop, Int)>(), waiting = Deque<Stop>()
  waiting.push_back(start)
  while waiting.pop_front() is some(stop) {
    for (sighting, position) in links.get(stop.sighting) else continue {
      crosses = not judgments[position].is_same
      next = Stop { sighting, has_crossed: stop.has_crossed or crosses }
      if (crosses and stop.has_crossed) or next == start or reached_by.has(next) { continue }
      reached_by[next] = (stop, position)
      waiting.push_back(next)
    }
  }

  reached_by
}

// For each sighting, returns those that it's been compared with, and that judgment's position.
fn links_by_sighting(judgments: [Judgment]) -> Map<u32, List<(u32, Int)>> {
  var links = Map<u32, List<(u32, Int)>>()
  for position, judgment in judgments {
    links.get_or_insert(judgment.first, []).push((judgment.second, position))
    links.get_or_insert(judgment.second, []).push((judgment.first, position))
  }

  links
}
