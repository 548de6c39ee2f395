// How alike two sightings are. The server and the page both count their markings here.
import ./whales { Marking, Side }

// What sightings are compared by. Every two are compared, so the markings are kept as bits.
pub data Look { sighting: u32, side: Side, markings: u32 }

pub fn Look.new(sighting: u32, side: Side, markings: [Marking]) -> Look {
  claim result.sighting == sighting and result.side == side
  claim are_the_bits(result.markings, markings)

  var bits: u32 = 0
  for at, marking in markings {
    invariant are_the_bits(bits, markings[..at])

    bits |= u32(1) << Int(marking)
  }

  Look { sighting, side, markings: bits }
}

// How many markings two sightings both have, out of all that either has.
pub data Overlap { both: Int, either: Int }

pub inline fn Overlap.new(one: Look, other: Look) -> Overlap {
  Overlap {
    both: (one.markings & other.markings).count_ones(),
    either: (one.markings | other.markings).count_ones(),
  }
}

inline fn Overlap.is_at_least_half(self) -> Bool { 2 * @both >= @either }

// This is what people are shown.
pub inline fn Overlap.percent(self) -> Int { @parts_in(100) }

// This is for putting pairs in order, since a percentage can't tell 9 of 10 from 10 of 11.
pub fn Overlap.millionths(self) -> Int { @parts_in(1_000_000) }

// The share that both have, rounded down to so many parts of the whole.
pub inline fn Overlap.parts_in(self, whole: Int) -> Int {
  if @either == 0 { 0 } else { whole * @both / @either }
}

// Whether they show the same side, and both have at least half of the markings that either has.
pub fn are_similar(one: Look, other: Look) -> Bool {
  claim if result { one.side == other.side }

  one.side == other.side and Overlap(one, other).is_at_least_half()
}

// ## Why counting bits is counting markings

pub spec fn count_in_both(one: [Marking], other: [Marking]) -> Int {
  Marking.all.count(it => one.has(it) and other.has(it))
}

pub spec fn count_in_either(one: [Marking], other: [Marking]) -> Int {
  Marking.all.count(it => one.has(it) or other.has(it))
}

spec fn has_bit(bits: u32, marking: Marking) -> Bool { ((bits >> Int(marking)) & 1) == 1 }

pub spec fn are_the_bits(bits: u32, markings: [Marking]) -> Bool {
  bits >> Marking.all.size == 0
    and every marking: Marking { has_bit(bits, marking) == markings.has(marking) }
}

proof fn counting_bits(bits: u32) {
  require bits >> Marking.all.size == 0
  claim bits.count_ones() == Marking.all.count(it => has_bit(bits, it))
}

pub proof fn bits_count_markings(a: u32, one: [Marking], b: u32, other: [Marking]) {
  require are_the_bits(a, one) and are_the_bits(b, other)
  claim (a & b).count_ones() == count_in_both(one, other)
  claim (a | b).count_ones() == count_in_either(one, other)

  counting_bits(a & b)
  counting_bits(a | b)
  prove every it: Marking { has_bit(a & b, it) == (one.has(it) and other.has(it)) }
  prove every it: Marking { has_bit(a | b, it) == (one.has(it) or other.has(it)) }
}

pub proof fn bits_compare_markings(a: u32, one: [Marking], b: u32, other: [Marking]) {
  require are_the_bits(a, one) and are_the_bits(b, other)
  claim (a == b) == every it: Marking { one.has(it) == other.has(it) }

  counting_bits(a ^ b)
  prove every it: Marking { has_bit(a ^ b, it) == (one.has(it) != other.has(it)) }
  prove (a == b) == ((a ^ b).count_ones() == 0)
}
