// What the claims' words mean, in terms of the saved rows. These never run. They're what the code
// is proved against, so keep them apart from it.
part of state

// ## What the standing answers show

// Whether it's what one of the standing answers says.
pub spec fn State.stands(self, judgment: Judgment) -> Bool {
  any id: AnswerId { @answers.row(id)?.judgment() == judgment }
}

// Whether all of the standing answers could be true at once.
pub spec fn State.answers_agree(self) -> Bool {
  any world: List<u32> { @answers_true_in(world) }
}

pub spec fn State.answers_true_in(self, world: [u32]) -> Bool {
  every id: AnswerId {
    if @answers.row(id)?.judgment() is some(judgment) { is_true_in(world, judgment) }
  }
}

// Whether they could all be true together with this one.
pub spec fn State.could_add(self, answer: Answer) -> Bool {
  any world: List<u32> {
    @answers_true_in(world) and if answer.judgment() is some(it) { is_true_in(world, it) }
  }
}

// Whether the standing answers leave it possible that these are one whale, and that they aren't.
pub spec fn State.is_open(self, first: SightingNumber, second: SightingNumber) -> Bool {
  every is_same: Bool {
    any world: List<u32> {
      @answers_true_in(world) and is_true_in(world, Judgment { first, second, is_same })
    }
  }
}

pub spec fn State.stands_about(self, id: AnswerId, number: SightingNumber) -> Bool {
  @answers.row(id) is some(it) and it.withdrawal is none and it.pair.has(number)
}

// ## Animals

// Whether the standing matches alone show that these are one whale.
pub spec fn State.are_one_animal(self, one: SightingNumber, other: SightingNumber) -> Bool {
  every world: List<u32> {
    if @matches_true_in(world) { whale_in(world, one) == whale_in(world, other) }
  }
}

pub spec fn State.matches_true_in(self, world: [u32]) -> Bool {
  every id: AnswerId {
    if @answers.row(id)?.judgment() is some(it) and it.is_same { is_true_in(world, it) }
  }
}

pub spec fn State.has_animals_of(self, grouping: Grouping) -> Bool {
  every one: SightingNumber {
    every other: SightingNumber {
      (grouping.animal_of(one) == grouping.animal_of(other)) == @are_one_animal(one, other)
    }
  }
}

pub spec fn State.are_of_same_animals(self, one: Pair, other: Pair) -> Bool {
  (@are_one_animal(one.first, other.first) and @are_one_animal(one.second, other.second))
    or (@are_one_animal(one.first, other.second) and @are_one_animal(one.second, other.first))
}

// Whether the pair is in two animals, each of which has one of these sightings.
pub spec fn State.is_across(self, pair: Pair, sightings: [SightingNumber]) -> Bool {
  not @are_one_animal(pair.first, pair.second)
    and (any it in sightings { @are_one_animal(it, pair.first) })
    and any it in sightings { @are_one_animal(it, pair.second) }
}

pub spec fn State.has_nickname(self, number: SightingNumber, name: Nickname) -> Bool {
  @nicknames.row(number) is some(it) and it.names.has(name)
}

// ## Who is barred from what

// Whether the list has all of her answers, standing or not, and nobody else's.
pub spec fn State.are_answers_by(self, user_id: Str, own: [Answer]) -> Bool {
  (every it in own {
    it.author_id == user_id and any id: AnswerId { @answers.row(id) == it }
  })
    and every id: AnswerId {
      if @answers.row(id) is some(it) and it.author_id == user_id { own.has(it) }
    }
}

// Whether her earlier answers keep her from being asked about this pair, and from answering for it.
pub spec fn State.is_barred(self, user_id: Str, pair: Pair) -> Bool {
  @has_had_say(user_id, pair) or @was_doubted_between(user_id, pair)
}

// Whether she has an answer for this pair that stands, or that a researcher has doubted.
pub spec fn State.has_had_say(self, user_id: Str, pair: Pair) -> Bool {
  any id: AnswerId {
    @answers.row(id) is some(it)
      and it.author_id == user_id
      and it.pair == pair
      and it.withdrawal?.cause is none | some(:doubted)
  }
}

pub spec fn State.was_doubted_about(self, user_id: Str, pair: Pair) -> Bool {
  any id: AnswerId {
    @answers.row(id) is some(it)
      and it.author_id == user_id
      and it.pair == pair
      and it.verdict != :unsure
      and it.withdrawal?.cause == Cause.doubted
  }
}

// Whether its sightings are in two animals about which her "same" or "different" was doubted.
pub spec fn State.was_doubted_between(self, user_id: Str, pair: Pair) -> Bool {
  not @are_one_animal(pair.first, pair.second) and any doubted: Pair {
    @was_doubted_about(user_id, doubted) and @are_of_same_animals(doubted, pair)
  }
}

// Whether this sighting's animal holds both sightings of a doubted "same" or "different" of hers.
pub spec fn State.was_doubted_within(self, user_id: Str, sighting: SightingNumber) -> Bool {
  any doubted: Pair {
    @was_doubted_about(user_id, doubted)
      and @are_one_animal(doubted.first, sighting)
      and @are_one_animal(doubted.second, sighting)
  }
}

// ## How alike two sightings are

// What "similar" means: they show the same side, and both have at least half of the markings that
// either has.
pub spec fn Description.is_like(self, other: Description) -> Bool {
  @side == other.side
    and 2 * count_in_both(@markings, other.markings) >= count_in_either(@markings, other.markings)
}

// In millionths, out of all the markings that either has.
pub spec fn State.share_in_common(self, pair: Pair) -> Int {
  one = @sightings.row(pair.first)?.description.markings else []
  other = @sightings.row(pair.second)?.description.markings else []
  if count_in_either(one, other) == 0 {
    0
  } else {
    1_000_000 * count_in_both(one, other) / count_in_either(one, other)
  }
}
