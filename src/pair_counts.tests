import ./helpers { different, open_pairs, pair, same }
import ./model { Few }

test "three answers settle all six pairs of four sightings" {
  looks = [u32(1), 2, 3, 4].map(number => Look(number, :flukes, [:dark_spots]))
  expect count_pairs(looks, Grouping([])) == PairCounts { similar: 6, open: 6 }
  after_two = Grouping([same(1, 2), different(2, 3)])
  expect open_pairs(looks, after_two) == [pair(1, 4), pair(2, 4), pair(3, 4)]
  expect count_pairs(looks, after_two) == PairCounts { similar: 6, open: 3 }
  expect count_pairs(looks, Grouping([same(1, 2), different(2, 3), same(3, 4)])).open == 0
}

test "the pairs that an answer spares are those that stop being open" (
  answers: List<(Few, Few, Bool)>,
) {
  // Sighting 4 isn't similar to the rest.
  looks = List.filled_by(5, n => Look(u32(n), if n == 4 { :right } else { :left }, [:knuckles]))
  var grouping = Grouping([])
  for (first, second, is_same) in answers {
    judgment = Judgment { first, second, is_same }
    if not grouping.allows(judgment) { continue }
    after = Grouping(grouping.judgments + [judgment])
    still_open = open_pairs(looks, after)
    spared = open_pairs(looks, grouping)
      .count(it => not still_open.has(it) and it != Pair.between(first, second))
    expect count_spared(looks, grouping, judgment) == spared
    grouping = after
  }
}
