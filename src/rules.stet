// The rules that run after every change, whichever mutation, job or sign-up made it. If one is
// broken, nothing is saved.
part of state

pub State is saved_state.Stored {
  keeps_members = true
  keeps_jobs = true
  staff_role = Role.researcher.rank()  // The lowest rank for an export that takes `Staff`.

  fn rules(before: State, after: State, edit tx: saved_state.Tx) {
    // A new table won't compile until it's listed here, as a reminder to give it a rule.
    State {
      names,
      sightings: _,
      last_sighting: _,
      answers: _,
      disputes,
      past_disputes,
      nicknames: _,
      field_notes: _,
    } = after

    only_own_name = names.all_changes(before.names, (member_id, _, _) => member_id == tx.user_id)
    kept_names = tx.keeps_rule(
      "only a researcher can set someone else's name",
      only_own_name or is_by_researcher(tx),
    )
    proved require kept_names

    is_only_holder = names.all_new_values(
      before.names,
      name => name_key(name),
      key => names.count_by(it => it.name_key, key) == 1,
    )
    kept_unique = tx.keeps_rule("no account gets a name that another has", is_only_holder)
    proved require kept_unique

    only_own_disputes = disputes.all_changes(before.disputes, (key, _, dispute) => {
      key.2 == tx.user_id or (dispute is none and is_by_researcher(tx))
    })

    kept_disputes =
      tx.keeps_rule("a dispute is its author's, though a researcher can end it", only_own_disputes)
    proved require kept_disputes

    only_own_past = past_disputes.all_changes(before.past_disputes, (key, _, dispute) => {
      is_by_researcher(tx) or (key.2 == tx.user_id and dispute is not none)
    })

    kept_past =
      tx.keeps_rule("a volunteer only adds to the past disputes, and only her own", only_own_past)
    proved require kept_past

    sighting_rules(before, after, edit tx)
    answer_rules(before, after, edit tx)

    // No mutation can make the standing answers contradict each other.
    if not tx.skips_proof {
      proved require if before.answers_agree() { after.answers_agree() }
    }
  }

  // These are also tested on all the saved rows when a new release starts.
  fn invariants(before: State, after: State, edit checks: saved_state.Checks) {
    adds_no_judgment =
      after.answers.all_new_values(before.answers, answer => answer.judgment(), it => it is none)
    checks.guard_rule(
      "two sightings judged different are never one animal",
      adds_no_judgment or after.grouping().is_consistent(),
    )
  }
}

// Whether it's what one of the standing answers says.
pub spec fn State.stands(self, judgment: Judgment) -> Bool {
  any id: AnswerId { @answers.row(id)?.judgment() == judgment }
}

// Whether all of the standing answers could be true at once.
pub spec fn State.answers_agree(self) -> Bool {
  any world: List<u32> { @answers_true_in(world) }
}

pub spec fn State.answers_true_in(self, world: [u32]) -> Bool {
  every id: AnswerId {
    if @answers.row(id)?.judgment() is some(judgment) { is_true_in(world, judgment) }
  }
}

// Whether they could all be true together with this one.
pub spec fn State.could_add(self, answer: Answer) -> Bool {
  any world: List<u32> {
    @answers_true_in(world) and if answer.judgment() is some(it) { is_true_in(world, it) }
  }
}

// Whether the standing answers leave it possible that these are one whale, and that they aren't.
pub spec fn State.is_open(self, first: SightingNumber, second: SightingNumber) -> Bool {
  every is_same: Bool {
    any world: List<u32> {
      @answers_true_in(world) and is_true_in(world, Judgment { first, second, is_same })
    }
  }
}

proof fn unknown_means_open(db: State, grouping: Grouping, first: u32, second: u32) {
  require db.answers_agree()
  require every world: List<u32> {
    db.answers_true_in(world) == all_true_in(world, grouping.judgments)
  }

  claim (grouping.known_same(first, second) is none) == db.is_open(first, second)

  prove can_all_be_true(grouping.judgments)
  prove db.is_open(first, second)
    == (can_add(grouping.judgments, Judgment { first, second, is_same: true })
      and can_add(grouping.judgments, Judgment { first, second, is_same: false }))
}

// Whether the standing matches alone show that these are one whale.
pub spec fn State.are_one_animal(self, one: SightingNumber, other: SightingNumber) -> Bool {
  every world: List<u32> {
    if @matches_true_in(world) { whale_in(world, one) == whale_in(world, other) }
  }
}

pub spec fn State.has_animals_of(self, grouping: Grouping) -> Bool {
  every one: SightingNumber {
    every other: SightingNumber {
      (grouping.animal_of(one) == grouping.animal_of(other)) == @are_one_animal(one, other)
    }
  }
}

pub spec fn State.matches_true_in(self, world: [u32]) -> Bool {
  every id: AnswerId {
    if @answers.row(id)?.judgment() is some(it) and it.is_same { is_true_in(world, it) }
  }
}

// Whether her earlier answers keep her from being asked about this pair, and from answering for it.
pub spec fn State.is_barred(self, user_id: Str, pair: Pair) -> Bool {
  @has_had_say(user_id, pair) or @was_doubted_between(user_id, pair)
}

// Whether its sightings are in two animals about which her "same" or "different" was doubted.
pub spec fn State.was_doubted_between(self, user_id: Str, pair: Pair) -> Bool {
  not @are_one_animal(pair.first, pair.second) and any doubted: Pair {
    @was_doubted_about(user_id, doubted) and @are_of_same_animals(doubted, pair)
  }
}

// Whether this sighting's animal holds both sightings of a doubted "same" or "different" of hers.
pub spec fn State.was_doubted_within(self, user_id: Str, sighting: SightingNumber) -> Bool {
  any doubted: Pair {
    @was_doubted_about(user_id, doubted)
      and @are_one_animal(doubted.first, sighting)
      and @are_one_animal(doubted.second, sighting)
  }
}

pub spec fn State.was_doubted_about(self, user_id: Str, pair: Pair) -> Bool {
  any id: AnswerId {
    @answers.row(id) is some(it)
      and it.author_id == user_id
      and it.pair == pair
      and it.verdict != :unsure
      and it.withdrawal?.cause == Cause.doubted
  }
}

pub spec fn State.are_of_same_animals(self, one: Pair, other: Pair) -> Bool {
  (@are_one_animal(one.first, other.first) and @are_one_animal(one.second, other.second))
    or (@are_one_animal(one.first, other.second) and @are_one_animal(one.second, other.first))
}

// Whether the pair is in two animals, each of which has one of these sightings.
pub spec fn State.is_across(self, pair: Pair, sightings: [SightingNumber]) -> Bool {
  not @are_one_animal(pair.first, pair.second)
    and (any it in sightings { @are_one_animal(it, pair.first) })
    and any it in sightings { @are_one_animal(it, pair.second) }
}

// Whether she has an answer for this pair that stands, or that a researcher has doubted.
pub spec fn State.has_had_say(self, user_id: Str, pair: Pair) -> Bool {
  any id: AnswerId {
    @answers.row(id) is some(it)
      and it.author_id == user_id
      and it.pair == pair
      and it.withdrawal?.cause is none | some(:doubted)
  }
}

pub proof fn a_new_catalog_agrees() {
  claim State {}.answers_agree()

  prove State {}.answers_true_in([])
}

// What that means for the animals that every screen shows.
pub proof fn animals_honor_every_standing_answer(db: State, id: AnswerId, answer: Answer) {
  require db.answers_agree() and db.answers.row(id) == answer and answer.withdrawal is none
  claim if db.grouping() returns grouping {
    is_one_animal = grouping.animal_of(answer.pair.first) == grouping.animal_of(answer.pair.second)
    (if answer.verdict == :different { not is_one_animal })
      and (if answer.verdict == :same { is_one_animal })
  }
}

// One more answer, for `added`, leaves any other two animals apart.
pub proof fn a_match_joins_only_its_animals(before: State, after: State, added: Pair, apart: Pair) {
  require every id: AnswerId {
    if after.answers.row(id) is some(it) { before.answers.row(id) == it or it.pair == added }
  }

  require not before.are_one_animal(apart.first, apart.second)
  require not before.are_of_same_animals(apart, added)
  claim not after.are_one_animal(apart.first, apart.second)

  // One of the two is in neither of the added pair's animals, and a world can set that one apart.
  is_first_touched = before.are_one_animal(apart.first, added.first)
    or before.are_one_animal(apart.first, added.second)
  world = setting_apart(before, if is_first_touched { apart.second } else { apart.first })
  prove whale_in(world, added.first) == whale_in(world, added.second)
  prove before.matches_true_in(world)
  prove after.matches_true_in(world)
  prove whale_in(world, apart.first) != whale_in(world, apart.second)
}

// Nor do several, among these sightings, join any animals but theirs.
pub proof fn matches_join_only_their_animals(
  before: State,
  after: State,
  sightings: [u32],
  pair: Pair,
) {
  require every id: AnswerId {
    if after.answers.row(id) is some(it) {
      before.answers.row(id) == it
        or (sightings.has(it.pair.first) and sightings.has(it.pair.second))
    }
  }

  claim if after.are_one_animal(pair.first, pair.second) {
    before.are_one_animal(pair.first, pair.second) or before.is_across(pair, sightings)
  }

  if not before.are_one_animal(pair.first, pair.second) and not before.is_across(pair, sightings) {
    is_first_touched = any it in sightings { before.are_one_animal(it, pair.first) }
    world = setting_apart(before, if is_first_touched { pair.second } else { pair.first })
    prove every it in sightings { whale_in(world, it) == 0 }
    prove before.matches_true_in(world)
    prove after.matches_true_in(world)
    prove whale_in(world, pair.first) != whale_in(world, pair.second)
  }
}

// The world that has just two whales: this sighting's animal, and one for all the rest.
spec fn setting_apart(db: State, sighting: u32) -> List<u32> {
  claim every other: u32 {
    whale_in(result, other) == if db.are_one_animal(sighting, other) { 1 } else { 0 }
  }

  range_list(0, 1 << 32).map(it => if db.are_one_animal(sighting, u32.wrap(it)) { 1 } else { 0 })
}

fn is_by_researcher(tx: saved_state.Tx) -> Bool { tx.role >= Role.researcher.rank() }

// Whether this day has begun anywhere on Earth. The first time zone is 14 hours ahead of UTC.
pub fn has_begun(date: time.Date, now: Moment) -> Bool { date <= time.date(now + 14h) }

fn sighting_rules(before: State, after: State, edit tx: saved_state.Tx) {
  State { sightings, last_sighting, answers, nicknames, field_notes, .. } = after
  is_researcher = is_by_researcher(tx)

  only_researchers = sightings.all_changes(before.sightings, (_, _, _) => is_researcher)
    and nicknames.all_changes(before.nicknames, (_, _, _) => is_researcher)
    and field_notes.all_changes(before.field_notes, (_, _, _) => is_researcher)
  kept_only_researchers = tx.keeps_rule("only a researcher changes a sighting", only_researchers)
  proved require kept_only_researchers

  numbers_are_new = last_sighting >= before.last_sighting
    and sightings.all_changes(before.sightings, (number, old_sighting, _) => {
      old_sighting is not none or before.last_sighting < number <= last_sighting
    })

  kept_numbers = tx.keeps_rule("a sighting's number is never used again", numbers_are_new)
  proved require kept_numbers

  has_happened = sightings.all_new_values(
    before.sightings,
    sighting => sighting.description.date,
    date => has_begun(date, tx.now),
  )
  kept_dates = tx.keeps_rule("no sighting is dated in the future", has_happened)
  proved require kept_dates

  look_is_kept = sightings.all_changes(before.sightings, (number, old_sighting, new_sighting) => {
    was = old_sighting else return true
    new_sighting?.description.look(number) == was.description.look(number)
      or answers.count_by(it => it.standing_about, number) == 0
  })

  kept_looks = tx.keeps_rule(
    "a sighting keeps its side and markings while answers about it stand",
    look_is_kept,
  )
  proved require kept_looks
}

fn answer_rules(before: State, after: State, edit tx: saved_state.Tx) {
  State { sightings, answers, .. } = after
  is_researcher = is_by_researcher(tx)

  is_author = answers.all_new_values(before.answers, it => it.author_id, id => id == tx.user_id)
  kept_authors = tx.keeps_rule("nobody answers in someone else's name", is_author)
  proved require kept_authors

  is_fair_pair = answers.all_new_values(
    before.answers,
    answer => answer.pair,
    pair => {
      sightings.has(pair.first)
        and sightings.has(pair.second)
        and (is_researcher or after.is_similar_pair(pair))
    },
  )
  kept_pairs =
    tx.keeps_rule("an answer is about two sightings, and a volunteer's are similar", is_fair_pair)
  proved require kept_pairs

  is_only_withdrawn = answers.all_changes(before.answers, (_, old_answer, new_answer) => {
    was = old_answer else return new_answer?.withdrawal is none
    now = new_answer else return false
    now.withdrawal?.by == tx.user_id and Answer { ..now, withdrawal: none } == was
  })

  kept_record =
    tx.keeps_rule("an answer is only ever withdrawn, once and by name", is_only_withdrawn)
  proved require kept_record

  may_withdraw =
    answers.all_old_rows(before.answers, answer => is_researcher or answer.author_id == tx.user_id)
  kept_may_withdraw =
    tx.keeps_rule("only a researcher withdraws someone else's answer", may_withdraw)
  proved require kept_may_withdraw
}
