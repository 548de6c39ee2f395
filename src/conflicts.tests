import ./helpers { different, same }
import ./model { Few, some_world_fits }

fn shown_against(judgments: [Judgment], refused: Judgment) -> List<Judgment> {
  chain_against(Grouping(judgments), refused).map(step => step.judgment)
}

// Tries every choice of `count` more of the judgments, beside those that are `chosen`.
fn some_choice_clashes(chosen: [Judgment], judgments: [Judgment], count: Int) -> Bool {
  if count == 0 { return not some_world_fits(chosen) }
  for i, judgment in judgments {
    if some_choice_clashes(chosen + [judgment], judgments[i + 1..], count - 1) { return true }
  }

  false
}

test "the shortest chain is given, in order" {
  judgments = [same(1, 2), same(2, 3), same(3, 4), different(4, 5), same(6, 5), same(1, 3)]
  expect shown_against(judgments, different(1, 4)) == [same(1, 3), same(3, 4)]
  expect shown_against(judgments, same(6, 1))
    == [same(6, 5), different(4, 5), same(3, 4), same(1, 3)]
  expect shown_against(judgments, same(1, 7)).is_empty()
}

test "a chain rules the answer out, needs each of its links, and is the shortest" (
  answers: List<(Few, Few, Bool)>,
) {
  var standing = List<Judgment>()
  for (first, second, is_same) in answers {
    if first == second { continue }  // The server refuses to compare a sighting with itself.
    judgment = Judgment { first, second, is_same }
    chain = shown_against(standing, judgment)
    if some_world_fits(standing + [judgment]) {
      expect chain.is_empty()
      standing.push(judgment)
    } else {
      expect not some_world_fits(chain + [judgment])
      expect not some_choice_clashes([judgment], Set.of(standing).into_list(), chain.size - 1)
      for i in 0..chain.size {
        expect some_world_fits(chain[..i] + chain[i + 1..] + [judgment])
      }
    }
  }
}
