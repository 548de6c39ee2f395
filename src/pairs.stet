// Two different sightings, which is what an answer is about.

pub data Pair { first: u32, second: u32 } where first < second

// Returns none if they're the same sighting.
pub fn Pair.between(one: u32, other: u32) -> Pair? {
  claim (result is none) == (one == other)
  claim if result is some(pair) { pair.has(one) and pair.has(other) }

  if one == other { none } else { Pair { first: min(one, other), second: max(one, other) } }
}

pub fn Pair.has(self, sighting: u32) -> Bool { @first == sighting or @second == sighting }
