// Explains why an answer can't stand, by the fewest earlier answers that rule it out.
part proofs/conflicts

import ./grouping { Grouping, only_matches_join_sightings }
import ./judgments { Judgment, is_true_in, matches_true_in, whale_in }

// A judgment, which leads on to the sighting `to`.
pub data Step { judgment: Judgment, to: u32 }

pub spec fn joins(judgment: Judgment, one: u32, other: u32) -> Bool {
  (judgment.first == one and judgment.second == other)
    or (judgment.first == other and judgment.second == one)
}

pub spec fn leads(chain: [Step], from: u32, to: u32) -> Bool {
  (chain.last()?.to else from) == to and every i, step in chain {
    joins(step.judgment, if i == 0 { from } else { chain[i - 1].to }, step.to)
  }
}

pub spec fn crossings(chain: [Step]) -> Int { chain.count(step => not step.judgment.is_same) }

// "Different" is ruled out by a chain of matches from its first sighting to its second, and "same"
// by such a chain with one "different" in it.
pub spec fn is_chain_against(chain: [Step], refused: Judgment) -> Bool {
  leads(chain, refused.first, refused.second) and crossings(chain) == Int(refused.is_same)
}

// A sighting that the search has reached, and whether it passed a "different" on the way there.
data Stop { sighting: u32, has_crossed: Bool }

// For each stop, the one before it on a shortest way there, and the judgment between them.
type Ways = Map<Stop, (Stop, Judgment)>

// The chain is empty if there's no conflict.
pub fn chain_against(grouping: Grouping, refused: Judgment) -> List<Step> {
  claim every step in result { grouping.judgments.has(step.judgment) }
  claim if not grouping.allows(refused) { is_chain_against(result, refused) }

  // The search runs backward, so that retracing it gives the steps in order.
  start = Stop { sighting: refused.second, has_crossed: false }
  goal = Stop { sighting: refused.first, has_crossed: refused.is_same }
  ways = search_from(start, grouping.judgments)
  proof if not grouping.allows(refused) { a_conflict_is_found(grouping, refused, start, ways) }
  var chain = List<Step>(), stop = goal
  while stop != start and ways.get(stop) is some((previous, judgment)) {
    invariant every step in chain { grouping.judgments.has(step.judgment) }
    invariant leads(chain, refused.first, stop.sighting)
    invariant crossings(chain) + Int(stop.has_crossed) == Int(refused.is_same)
    invariant if is_reached(goal, start, ways) { is_reached(stop, start, ways) }

    chain.push(Step { judgment, to: previous.sighting })
    stop = previous
  }

  chain
}

fn search_from(start: Stop, judgments: [Judgment]) -> Ways {
  claim are_real_ways(result, start, judgments)
  claim every stop: Stop {
    if is_reached(stop, start, result) { is_explored(stop, start, result, judgments) }
  }

  steps = steps_by_sighting(judgments)
  var ways = Ways(), found: List<Stop> = [start], done = 0
  while found.get(done) is some(stop) {
    invariant 0 <= done <= found.size
    invariant are_real_ways(ways, start, judgments)
    invariant every it: Stop { is_reached(it, start, ways) == found.has(it) }
    invariant every it in found[..done] { is_explored(it, start, ways, judgments) }

    done += 1
    onward = steps.get(stop.sighting) else continue
    for at, step in onward {
      invariant 0 < done <= found.size and found[done - 1] == stop
      invariant are_real_ways(ways, start, judgments)
      invariant every it: Stop { is_reached(it, start, ways) == found.has(it) }
      invariant every it in found[..done - 1] { is_explored(it, start, ways, judgments) }
      invariant every it in onward[..at] {
        if stop.after(it) is some(next) { is_reached(next, start, ways) }
      }

      next = stop.after(step) else continue
      if next == start or ways.has(next) { continue }
      ways[next] = (stop, step.judgment)
      found.push(next)
    }
  }

  ways
}

// Returns none if it would be the second "different", since two of those show nothing.
fn Stop.after(self, step: Step) -> Stop? {
  if step.judgment.is_same { return Stop { ..self, sighting: step.to } }
  if @has_crossed { none } else { Stop { sighting: step.to, has_crossed: true } }
}

// For each sighting, returns the steps that lead away from it.
fn steps_by_sighting(judgments: [Judgment]) -> Map<u32, List<Step>> {
  claim lists_steps(result, judgments)

  var steps = Map<u32, List<Step>>()
  for at, judgment in judgments {
    invariant lists_steps(steps, judgments[..at])

    steps.get_or_insert(judgment.first, []).push(Step { judgment, to: judgment.second })
    steps.get_or_insert(judgment.second, []).push(Step { judgment, to: judgment.first })
  }

  steps
}
