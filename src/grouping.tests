import ./helpers { different, same }
import ./model { Few, some_world_fits }

test "a chain of matches is one animal, which goes by its lowest sighting" {
  grouping = Grouping([same(7, 5), same(3, 9), same(9, 7), different(1, 2)])
  expect [u32(1), 2, 3, 5, 7, 9, 40].map(it => grouping.animal_of(it)) == [1, 2, 3, 3, 3, 3, 40]
}

test "one answer tells two whole animals apart, but two differences show nothing" {
  grouping = Grouping([same(1, 2), same(3, 4), different(2, 3), different(4, 5)])
  expect grouping.known_same(1, 4) == false and grouping.known_same(4, 1) == false
  expect grouping.known_same(1, 5) is none
  expect not grouping.allows(same(1, 4)) and not grouping.allows(different(1, 2))
  expect grouping.allows(same(1, 5)) and grouping.allows(different(1, 4))
}

test "an answer is allowed just when it could be true" (answers: List<(Few, Few, Bool)>) {
  var standing = List<Judgment>()
  for (first, second, is_same) in answers {
    judgment = Judgment { first, second, is_same }
    could_be_true = some_world_fits(standing + [judgment])
    expect Grouping(standing).allows(judgment) == could_be_true
    expect Grouping(standing + [judgment]).is_consistent() == could_be_true
    if could_be_true { standing.push(judgment) }
  }
}
