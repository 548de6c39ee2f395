// The rules that run after every change, whichever mutation, job or sign-up made it. If one is
// broken, nothing is saved.
part of state

pub State is saved_state.Stored {
  keeps_members = true
  keeps_jobs = true
  staff_role = Role.researcher.rank()  // The lowest rank for an export that takes `Staff`.

  fn rules(before: State, after: State, edit tx: saved_state.Tx) {
    // A new table won't compile until it's listed here, as a reminder to give it a rule.
    State {
      names,
      sightings: _,
      last_sighting: _,
      answers: _,
      disputes,
      past_disputes,
      nicknames: _,
      field_notes: _,
    } = after

    only_own_name = names.all_changes(before.names, (member_id, _, _) => member_id == tx.user_id)
    kept_names = tx.keeps_rule(
      "only a researcher can set someone else's name",
      only_own_name or is_by_researcher(tx),
    )
    proved require kept_names

    is_only_holder = names.all_new_values(
      before.names,
      name => name_key(name),
      key => names.count_by(it => it.name_key, key) == 1,
    )
    kept_unique = tx.keeps_rule("no account gets a name that another has", is_only_holder)
    proved require kept_unique

    only_own_disputes = disputes.all_changes(before.disputes, (key, _, dispute) => {
      key.2 == tx.user_id or (dispute is none and is_by_researcher(tx))
    })

    kept_disputes =
      tx.keeps_rule("a dispute is its author's, though a researcher can end it", only_own_disputes)
    proved require kept_disputes

    only_own_past = past_disputes.all_changes(before.past_disputes, (key, _, dispute) => {
      is_by_researcher(tx) or (key.2 == tx.user_id and dispute is not none)
    })

    kept_past =
      tx.keeps_rule("a volunteer only adds to the past disputes, and only her own", only_own_past)
    proved require kept_past

    sighting_rules(before, after, edit tx)
    answer_rules(before, after, edit tx)

    // No mutation can make the standing answers contradict each other.
    if not tx.skips_proof {
      proved require if before.answers_agree() { after.answers_agree() }
    }
  }

  // These are also tested on all the saved rows when a new release starts.
  fn invariants(before: State, after: State, edit checks: saved_state.Checks) {
    adds_no_judgment =
      after.answers.all_new_values(before.answers, answer => answer.judgment(), it => it is none)
    checks.guard_rule(
      "two sightings judged different are never one animal",
      adds_no_judgment or after.grouping().is_consistent(),
    )
  }
}

fn sighting_rules(before: State, after: State, edit tx: saved_state.Tx) {
  State { sightings, last_sighting, answers, nicknames, field_notes, .. } = after
  is_researcher = is_by_researcher(tx)

  only_researchers = sightings.all_changes(before.sightings, (_, _, _) => is_researcher)
    and nicknames.all_changes(before.nicknames, (_, _, _) => is_researcher)
    and field_notes.all_changes(before.field_notes, (_, _, _) => is_researcher)
  kept_only_researchers = tx.keeps_rule("only a researcher changes a sighting", only_researchers)
  proved require kept_only_researchers

  numbers_are_new = last_sighting >= before.last_sighting
    and sightings.all_changes(before.sightings, (number, old_sighting, _) => {
      old_sighting is not none or before.last_sighting < number <= last_sighting
    })

  kept_numbers = tx.keeps_rule("a sighting's number is never used again", numbers_are_new)
  proved require kept_numbers

  has_happened = sightings.all_new_values(
    before.sightings,
    sighting => sighting.description.date,
    date => has_begun(date, tx.now),
  )
  kept_dates = tx.keeps_rule("no sighting is dated in the future", has_happened)
  proved require kept_dates

  look_is_kept = sightings.all_changes(before.sightings, (number, old_sighting, new_sighting) => {
    was = old_sighting else return true
    new_sighting?.description.look(number) == was.description.look(number)
      or answers.count_by(it => it.standing_about, number) == 0
  })

  kept_looks = tx.keeps_rule(
    "a sighting keeps its side and markings while answers about it stand",
    look_is_kept,
  )
  proved require kept_looks
}

fn answer_rules(before: State, after: State, edit tx: saved_state.Tx) {
  State { sightings, answers, .. } = after
  is_researcher = is_by_researcher(tx)

  is_author = answers.all_new_values(before.answers, it => it.author_id, id => id == tx.user_id)
  kept_authors = tx.keeps_rule("nobody answers in someone else's name", is_author)
  proved require kept_authors

  is_fair_pair = answers.all_new_values(
    before.answers,
    answer => answer.pair,
    pair => {
      sightings.has(pair.first)
        and sightings.has(pair.second)
        and (is_researcher or after.is_similar_pair(pair))
    },
  )
  kept_pairs =
    tx.keeps_rule("an answer is about two sightings, and a volunteer's are similar", is_fair_pair)
  proved require kept_pairs

  is_only_withdrawn = answers.all_changes(before.answers, (_, old_answer, new_answer) => {
    was = old_answer else return new_answer?.withdrawal is none
    now = new_answer else return false
    now.withdrawal?.by == tx.user_id and Answer { ..now, withdrawal: none } == was
  })

  kept_record =
    tx.keeps_rule("an answer is only ever withdrawn, once and by name", is_only_withdrawn)
  proved require kept_record

  may_withdraw =
    answers.all_old_rows(before.answers, answer => is_researcher or answer.author_id == tx.user_id)
  kept_may_withdraw =
    tx.keeps_rule("only a researcher withdraws someone else's answer", may_withdraw)
  proved require kept_may_withdraw
}

fn is_by_researcher(tx: saved_state.Tx) -> Bool { tx.role >= Role.researcher.rank() }

// Whether this day has begun anywhere on Earth. The first time zone is 14 hours ahead of UTC.
pub fn has_begun(date: time.Date, now: Moment) -> Bool { date <= time.date(now + 14h) }
