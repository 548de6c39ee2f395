import ../share/whales { Side }
import ./grouping { Grouping }
import ./helpers { open_pairs, pair }
import ./judgments { Judgment }
import ./model { Few }
import ./pair_counts { PairCounts, count_pairs }

// Two sightings of this side, numbered from `first`, with so many of their markings in common.
fn two_looks(first: u32, side: Side, both: Size, either: Size) -> List<Look> {
  [Look(first, side, side.checklist()[..both]), Look(first + 1, side, side.checklist()[..either])]
}

test "the most alike pair goes first, unless it has stumped someone or isn't for her" {
  looks = two_looks(1, :left, 1, 2) + two_looks(3, :right, 1, 1) + two_looks(5, :flukes, 3, 4)
  var queue = Queue { seed: each(1, 2, 3) }
  expect queue.choose_open_pair(looks, _ => true) == pair(3, 4)
  queue.unsure_counts[pair(3, 4)] = 1
  expect queue.choose_open_pair(looks, _ => true) == pair(5, 6)
  expect queue.choose_open_pair(looks, it => it != pair(5, 6) and it != pair(1, 2)) == pair(3, 4)
  expect queue.choose_open_pair(looks, _ => false) is none
}

test "volunteers are spread over pairs that are equally alike" {
  looks = List.filled_by(12, number => Look(u32(number), :flukes, [:dark_spots]))
  chosen = List.filled_by(10, seed => Queue { seed: u32(seed) }.choose_open_pair(looks, _ => true))
  expect Set.of(chosen).size >= 7
}

test "and over those that are in one band of ten percent" {
  looks = two_looks(1, :left, 3, 5) + two_looks(3, :right, 2, 3) + two_looks(5, :flukes, 4, 7)
  chosen = List.filled_by(20, seed => Queue { seed: u32(seed) }.choose_open_pair(looks, _ => true))
  expect chosen.has(pair(1, 2)) and chosen.has(pair(3, 4)) and not chosen.has(pair(5, 6))
}

test "counting and choosing give what a list of all the open pairs would" (
  missed: [u8; 5],
  answers: [(Few, Few, Bool); 2],
  stumped: List<(Few, Few)>,
  not_for_her: [(Few, Few); 3],
  seed: u32,
) {
  // Each sighting lacks up to two of its side's first four markings.
  looks = List.filled_by(5, n => {
    markings =
      Side.left.checklist()[..4].filter(it => Int(it) != missed[n] % 5 and Int(it) != missed[n] % 7)
    Look(u32(n), :left, markings)
  })

  grouping =
    Grouping(answers.map(((first, second, is_same)) => Judgment { first, second, is_same }))
  var queue = Queue { seed }
  for it in stumped.filter_map(it => Pair.between(it.0, it.1)) {
    queue.unsure_counts.get_or_insert(it, 0) += 1
  }

  open = open_pairs(looks, grouping)
  expect count_pairs(looks, grouping)
    == PairCounts { similar: open_pairs(looks, Grouping([])).size, open: open.size }
  due = open.filter(it => not not_for_her.any(barred => Pair.between(barred.0, barred.1) == it))
  first = due.min_by(it => {
    (
      queue.times_unsure(it),
      -(Overlap(looks[it.first], looks[it.second]).percent() / 10),
      queue.shuffled(it),
    )
  })

  expect queue.choose_open_pair(looks, it => due.has(it)) == first
}
