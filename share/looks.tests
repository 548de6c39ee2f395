test "sightings are similar if they show one side and share half of their markings" {
  base = Look(1, :left, [:knuckles, :diatoms, :barnacles])
  half = Look(2, :left, [:knuckles, :diatoms, :rope_scars])
  under_half = Look(3, :left, [:knuckles, :diatoms, :rope_scars, :white_patch])
  expect are_similar(base, half) and Overlap(base, half).percent() == 50
  expect not are_similar(base, under_half) and Overlap(base, under_half).percent() == 40
  expect not are_similar(base, Look { ..base, side: :right })
}

test "each marking has a bit of its own" {
  expect Look(1, :left, Marking.all).markings.count_ones() == Marking.all.size
}

test "shares are in the order of their fractions" {
  all = List
    .filled_by(Marking.all.size, i => i + 1)
    .flat_map(either => List.filled_by(either + 1, both => Overlap { both, either }))
  for one in all {
    for other in all {
      expect (one.millionths() < other.millionths())
        == (one.both * other.either < other.both * one.either)
    }
  }
}
