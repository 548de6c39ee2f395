import ./grouping { Few, different, same, some_world_fits }

test "the shortest chain is given, in order" {
  judgments = [same(1, 2), same(2, 3), same(3, 4), different(4, 5), same(6, 5), same(1, 3)]
  expect chain_against(judgments, different(1, 4)) == [5, 2]
  expect chain_against(judgments, same(6, 1)) == [4, 3, 2, 5]
  expect chain_against(judgments, same(1, 7)).is_empty()
}

test "a chain rules the answer out, and needs each of its links to do so" (
  answers: List<(Few, Few, Bool)>,
) {
  var standing = List<Judgment>()
  for (first, second, is_same) in answers {
    if first == second { continue }  // The server refuses to compare a sighting with itself.
    judgment = Judgment { first, second, is_same }
    chain = chain_against(standing, judgment).map(position => standing[position])
    if some_world_fits(standing + [judgment]) {
      expect chain.is_empty()
      standing.push(judgment)
    } else {
      expect not some_world_fits(chain + [judgment])
      for i in 0..chain.size {
        expect some_world_fits(chain[..i] + chain[i + 1..] + [judgment])
      }
    }
  }
}
