// Why the search in conflicts.stet finds a chain whenever an answer is refused, and why such a
// chain is enough to rule that answer out.
part of conflicts

spec fn is_step_from(sighting: u32, step: Step, judgments: [Judgment]) -> Bool {
  judgments.has(step.judgment) and joins(step.judgment, sighting, step.to)
}

spec fn lists_steps(steps: Map<u32, List<Step>>, judgments: [Judgment]) -> Bool {
  every sighting: u32 {
    every step: Step {
      (steps.get(sighting) is some(listed) and listed.has(step))
        == is_step_from(sighting, step, judgments)
    }
  }
}

spec fn is_reached(stop: Stop, start: Stop, ways: Ways) -> Bool { stop == start or ways.has(stop) }

// Each way is one step on from a stop that has been reached.
spec fn are_real_ways(ways: Ways, start: Stop, judgments: [Judgment]) -> Bool {
  every stop, (previous, judgment) in ways {
    step = Step { judgment, to: stop.sighting }
    is_reached(previous, start, ways)
      and is_step_from(previous.sighting, step, judgments)
      and previous.after(step) == stop
  }
}

// Every stop that's one step on from this one has been reached.
spec fn is_explored(stop: Stop, start: Stop, ways: Ways, judgments: [Judgment]) -> Bool {
  every step: Step {
    if is_step_from(stop.sighting, step, judgments) and stop.after(step) is some(next) {
      is_reached(next, start, ways)
    }
  }
}

spec fn is_finished(start: Stop, ways: Ways, judgments: [Judgment]) -> Bool {
  every stop: Stop {
    if is_reached(stop, start, ways) { is_explored(stop, start, ways, judgments) }
  }
}

// A world of two whales: the sightings that the search has reached, and the rest.
spec fn world_of(start: Stop, ways: Ways, has_crossed: Bool) -> List<u32> {
  claim every sighting: u32 {
    (whale_in(result, sighting) == 1) == is_reached(Stop { sighting, has_crossed }, start, ways)
  }

  claim every sighting: u32 { whale_in(result, sighting) <= 1 }

  range_list(0, 1 << 32).map(it => {
    if is_reached(Stop { sighting: u32.wrap(it), has_crossed }, start, ways) {
      u32(1)
    } else {
      u32(0)
    }
  })
}

proof fn a_judgment_is_followed(
  judgments: [Judgment],
  start: Stop,
  ways: Ways,
  stop: Stop,
  step: Step,
) {
  require is_finished(start, ways, judgments) and is_step_from(stop.sighting, step, judgments)
  claim if is_reached(stop, start, ways) and stop.after(step) is some(next) {
    is_reached(next, start, ways)
  }
}

// A finished search has reached all of an animal's sightings, or none.
proof fn whole_animals_are_reached(
  grouping: Grouping,
  start: Stop,
  ways: Ways,
  has_crossed: Bool,
  one: u32,
  other: u32,
) {
  require is_finished(start, ways, grouping.judgments)
  require grouping.animal_of(one) == grouping.animal_of(other)
  claim is_reached(Stop { sighting: one, has_crossed }, start, ways)
    == is_reached(Stop { sighting: other, has_crossed }, start, ways)

  world = world_of(start, ways, has_crossed)
  prove every judgment in grouping.judgments {
    if judgment.is_same { is_true_in(world, judgment) }
  } by {
    a_judgment_is_followed(
      grouping.judgments,
      start,
      ways,
      Stop { sighting: judgment.first, has_crossed },
      Step { judgment, to: judgment.second },
    )
    a_judgment_is_followed(
      grouping.judgments,
      start,
      ways,
      Stop { sighting: judgment.second, has_crossed },
      Step { judgment, to: judgment.first },
    )
  }

  prove matches_true_in(world, grouping.judgments)
  only_matches_join_sightings(grouping, one, other)
  prove whale_in(world, one) == whale_in(world, other)
}

proof fn a_conflict_is_found(grouping: Grouping, refused: Judgment, start: Stop, ways: Ways) {
  require start == Stop { sighting: refused.second, has_crossed: false }
  require is_finished(start, ways, grouping.judgments) and not grouping.allows(refused)
  claim is_reached(Stop { sighting: refused.first, has_crossed: refused.is_same }, start, ways)

  if not refused.is_same {
    whole_animals_are_reached(grouping, start, ways, false, refused.second, refused.first)
  } else if grouping.judgments.first_where(
    it => grouping.tells_apart(it, refused.first, refused.second)
  ) is some(judgment) {
    (near, far) = if grouping.animal_of(judgment.second) == grouping.animal_of(refused.second)
        and grouping.animal_of(judgment.first) == grouping.animal_of(refused.first) {
      (judgment.second, judgment.first)
    } else {
      (judgment.first, judgment.second)
    }

    whole_animals_are_reached(grouping, start, ways, false, refused.second, near)
    a_judgment_is_followed(
      grouping.judgments,
      start,
      ways,
      Stop { sighting: near, has_crossed: false },
      Step { judgment, to: far },
    )
    whole_animals_are_reached(grouping, start, ways, true, far, refused.first)
  }
}

proof fn following_a_chain(world: [u32], chain: [Step], from: u32, to: u32) {
  require leads(chain, from, to) and every step in chain { is_true_in(world, step.judgment) }
  decreases chain.size
  claim if crossings(chain) <= 1 {
    (whale_in(world, from) == whale_in(world, to)) == (crossings(chain) == 0)
  }

  if chain.size > 0 {
    earlier = chain[..chain.size - 1]
    following_a_chain(world, earlier, from, earlier.last()?.to else from)
  }
}

// The answers that she's shown are enough, by themselves, to show that hers is wrong.
pub proof fn a_chain_rules_the_answer_out(world: [u32], chain: [Step], refused: Judgment) {
  require is_chain_against(chain, refused)
    and every step in chain { is_true_in(world, step.judgment) }
  claim not is_true_in(world, refused)

  following_a_chain(world, chain, refused.first, refused.second)
}
