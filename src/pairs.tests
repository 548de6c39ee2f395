import ./grouping { Few, different, same }

pub fn pair(first: u32, second: u32) -> Pair { Pair.between(first, second) else never }

test "sightings are similar if they show one side and share half of their markings" {
  base = Look(1, :left, [:knuckles, :diatoms, :barnacles])
  half = Look(2, :left, [:knuckles, :diatoms, :rope_scars])
  under_half = Look(3, :left, [:knuckles, :diatoms, :rope_scars, :white_patch])
  expect are_similar(base, half) and likeness(base, half) == 50
  expect not are_similar(base, under_half) and likeness(base, under_half) == 40
  expect not are_similar(base, Look { ..base, side: :right })
}

test "each marking has a bit of its own" {
  expect Look(1, :left, Marking.all).markings.count_ones() == Marking.all.size
}

test "three answers settle all six pairs of four sightings" {
  looks = [u32(1), 2, 3, 4].map(number => Look(number, :flukes, [:dark_spots]))
  expect open_pairs(looks, Grouping([])).size == 6
  expect open_pairs(looks, Grouping([same(1, 2), different(2, 3)])).map(it => it.pair)
    == [pair(1, 4), pair(2, 4), pair(3, 4)]
  expect open_pairs(looks, Grouping([same(1, 2), different(2, 3), same(3, 4)])).is_empty()
}

test "the most alike pair goes first, unless it has stumped someone or isn't for her" {
  open = [
    Candidate { pair: pair(1, 2), likeness: 50 },
    Candidate { pair: pair(1, 3), likeness: 100 },
    Candidate { pair: pair(2, 3), likeness: 75 },
  ]

  var queue = Queue { seed: each(1, 2, 3) }
  expect queue.choose(open) == pair(1, 3)
  queue.unsure_counts[pair(1, 3)] = 1
  expect queue.choose(open) == pair(2, 3)
  queue.not_for_her.extend([pair(2, 3), pair(1, 2)])
  expect queue.choose(open) == pair(1, 3)
  queue.not_for_her.add(pair(1, 3))
  expect queue.choose(open) is none
}

test "volunteers are spread over pairs that are equally alike" {
  looks = List.filled_by(12, number => Look(u32(number), :flukes, [:dark_spots]))
  open = open_pairs(looks, Grouping([]))
  chosen = List.filled_by(10, seed => Queue { seed: u32(seed) }.choose(open))
  expect Set.of(chosen).size >= 7
}

test "the pairs that an answer spares are those that stop being open" (
  answers: List<(Few, Few, Bool)>,
) {
  // Sighting 4 isn't similar to the rest.
  looks = List.filled_by(5, n => Look(u32(n), if n == 4 { :right } else { :left }, [:knuckles]))
  var grouping = Grouping([])
  for (first, second, is_same) in answers {
    judgment = Judgment { first, second, is_same }
    if not grouping.allows(judgment) { continue }
    after = Grouping(grouping.judgments + [judgment])
    still_open = open_pairs(looks, after)
    spared = open_pairs(looks, grouping)
      .count(it => not still_open.has(it) and it.pair != Pair.between(first, second))
    expect count_spared(looks, grouping, judgment) == spared
    grouping = after
  }
}

test "shares are in the order of their fractions" {
  all = List
    .filled_by(Marking.all.size, i => i + 1)
    .flat_map(either => List.filled_by(either + 1, both => Overlap { both, either }))
  for one in all {
    for other in all {
      expect (one.share() < other.share()) == (one.both * other.either < other.both * one.either)
    }
  }
}
