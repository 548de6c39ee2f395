// What it means for answers to agree with each other, and for one to follow from the others. The
// spec functions here never run. They're what grouping.stet is proved against.

// An answer of "same" or "different" about two sightings.
pub data Judgment { first: u32, second: u32, is_same: Bool }

// A world is one way that things could really be. For each sighting it has a number, which stands
// for the whale that was seen. A sighting that's past its end has its own number.
pub spec fn whale_in(world: [u32], sighting: u32) -> u32 { world.get(sighting) else sighting }

pub spec fn is_true_in(world: [u32], judgment: Judgment) -> Bool {
  (whale_in(world, judgment.first) == whale_in(world, judgment.second)) == judgment.is_same
}

pub spec fn all_true_in(world: [u32], judgments: [Judgment]) -> Bool {
  every judgment in judgments { is_true_in(world, judgment) }
}

pub spec fn matches_true_in(world: [u32], judgments: [Judgment]) -> Bool {
  every judgment in judgments {
    if judgment.is_same { is_true_in(world, judgment) }
  }
}

pub spec fn can_all_be_true(judgments: [Judgment]) -> Bool {
  any world: List<u32> { all_true_in(world, judgments) }
}

pub spec fn can_add(judgments: [Judgment], another: Judgment) -> Bool {
  any world: List<u32> { all_true_in(world, judgments) and is_true_in(world, another) }
}

pub spec fn follows_from(judgments: [Judgment], conclusion: Judgment) -> Bool {
  every world: List<u32> {
    if all_true_in(world, judgments) { is_true_in(world, conclusion) }
  }
}

// Each sighting in the chain has been judged the same as the one before it.
pub spec fn is_chain_of_matches(judgments: [Judgment], chain: [u32]) -> Bool {
  every i in 1..chain.size {
    judgments.has(Judgment { first: chain[i - 1], second: chain[i], is_same: true })
      or judgments.has(Judgment { first: chain[i], second: chain[i - 1], is_same: true })
  }
}
