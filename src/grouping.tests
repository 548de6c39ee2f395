pub fn same(first: u32, second: u32) -> Judgment { Judgment { first, second, is_same: true } }
pub fn different(first: u32, second: u32) -> Judgment { Judgment { first, second, is_same: false } }

test "a chain of matches is one animal, which goes by its lowest sighting" {
  grouping = Grouping([same(7, 5), same(3, 9), same(9, 7), different(1, 2)])
  expect [u32(1), 2, 3, 5, 7, 9, 40].map(it => grouping.animal_of(it)) == [1, 2, 3, 3, 3, 3, 40]
}

test "one answer tells two whole animals apart, but two differences show nothing" {
  grouping = Grouping([same(1, 2), same(3, 4), different(2, 3), different(4, 5)])
  expect grouping.known_same(1, 4) == false and grouping.known_same(4, 1) == false
  expect grouping.known_same(1, 5) is none
  expect not grouping.allows(same(1, 4)) and not grouping.allows(different(1, 2))
  expect grouping.allows(same(1, 5)) and grouping.allows(different(1, 4))
}

pub type Few = u32 where it < 5

// Tries every way of giving five sightings a whale each. This checks the proofs' own definitions.
pub fn some_world_fits(judgments: [Judgment]) -> Bool {
  for code in 0..120 {
    world = [0, code % 2, code / 2 % 3, code / 6 % 4, code / 24]
    if judgments.all(it => (world[it.first] == world[it.second]) == it.is_same) { return true }
  }

  false
}

test "an answer is allowed just when it could be true" (answers: List<(Few, Few, Bool)>) {
  var standing = List<Judgment>()
  for (first, second, is_same) in answers {
    judgment = Judgment { first, second, is_same }
    could_be_true = some_world_fits(standing + [judgment])
    expect Grouping(standing).allows(judgment) == could_be_true
    expect Grouping(standing + [judgment]).is_consistent() == could_be_true
    if could_be_true { standing.push(judgment) }
  }
}
