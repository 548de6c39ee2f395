// Withdrawing answers. Nothing else has to change then, since animals are worked out from the
// answers that stand.
import calls { Seen }
import server/backend { Staff, Tx }
import ./account
import ./grouping { Grouping }
import ./judgments { Judgment }
import ./state { Answer, AnswerId, Cause, Reason, SightingNumber, State, Withdrawal }

// An animal that would come apart, and the sightings of each animal that it would become.
pub data Split { key animal: SightingNumber, parts: List<List<SightingNumber>> }

// What withdrawing some answers would do to the catalog.
pub data Effect {
  answers: List<AnswerId>,
  splits: List<Split>,
  // How many of their pairs would stay settled by other answers, and how many wouldn't.
  still_known: Int,
  reopened: Int,
}

export query effect(_: Staff, db: State, ids: List<AnswerId>) -> Effect {
  // If this were refused as invalid, a page that's following it would keep the last effect.
  for id in ids {
    _ = standing_answer(db, id) catch error { fail calls.not_found(error.message) }
  }

  effect_of(db, ids)
}

fn effect_of(db: State, ids: [AnswerId]) -> Effect {
  if ids.is_empty() { fail calls.invalid("Choose an answer to withdraw.") }
  leaving = Set.of(ids)
  lost = Set.of(leaving.filter_map(id => standing_answer(db, id).judgment()))
  var remaining = List<Judgment>()
  for row in db.answers.all() {
    if not leaving.has(row.key()) and row.value().judgment() is some(it) { remaining.push(it) }
  }

  after = Grouping(remaining)
  still_known = lost.count(it => after.known_same(it.first, it.second) is not none)
  Effect {
    answers: leaving.keys(),
    splits: splits(db.sightings.all().keys(), db.grouping(), after),
    still_known,
    reopened: lost.size - still_known,
  }
}

fn splits(sightings: [SightingNumber], before: Grouping, after: Grouping) -> List<Split> {
  var found = List<Split>()
  for animal, members in sightings.group_by(it => before.animal_of(it)) {
    parts = members.group_by(it => after.animal_of(it)).values()
    if parts.size > 1 { found.push(Split { animal, parts }) }
  }

  found
}

// `seen` is the effect that she was shown, so a withdrawal never splits an animal unannounced.
export mutation withdraw(
  _: Staff,
  edit db: State,
  edit tx: Tx,
  seen: Seen<Effect>,
  reason: Reason,
) {
  // It withdraws all the answers that she chose, and no others.
  claim if succeeds {
    every id: AnswerId { is_withdrawn_if(seen.value.answers.has(id), id, old db, db) }
  }

  // Each bars its author from that pair, unless it's her own.
  claim if succeeds {
    every id in seen.value.answers { is_doubted_unless_by(tx.user_id, id, db) }
  }

  current = effect_of(db, seen.value.answers)
  seen.check_unchanged(current, "Other answers have changed what this would do. Please look again.")
  for at, id in current.answers {
    invariant every it: AnswerId {
      is_withdrawn_if(current.answers[..at].has(it), it, old db, db)
    }

    invariant every it in current.answers[..at] { is_doubted_unless_by(tx.user_id, it, db) }

    is_own = standing_answer(db, id).author_id == tx.user_id
    mark_withdrawn(edit db, tx, id, if is_own { :taken_back } else { :doubted }, reason)
  }
}

// Whether this answer has been withdrawn if it was meant to be, and is otherwise as it was.
pub spec fn is_withdrawn_if(was_meant: Bool, id: AnswerId, before: State, after: State) -> Bool {
  if was_meant {
    after.answers.row(id) is some(now)
      and now.withdrawal is not none
      and before.answers.row(id) == Answer { ..now, withdrawal: none }
  } else {
    identical(after.answers.row(id), before.answers.row(id))
  }
}

spec fn is_doubted_unless_by(user_id: Str, id: AnswerId, db: State) -> Bool {
  db.answers.row(id) is some(it)
    and (it.withdrawal?.cause == Cause.doubted) == (it.author_id != user_id)
}

pub fn standing_answer(db: State, id: AnswerId) -> Answer {
  answer = db.answers.get(id) else fail calls.not_found("There's no such answer.")
  if answer.withdrawal is some(earlier) {
    fail calls.invalid("{account.name_of(db, earlier.by)} has already withdrawn answer {id}.")
      .with_code("already_withdrawn")
  }

  answer
}

pub fn mark_withdrawn(edit db: State, tx: Tx, id: AnswerId, cause: Cause, reason: Reason = "") {
  // The other answers are left as they were.
  claim db.answers.differs_only_at((old db).answers, id)
  claim if succeeds {
    db.answers.row(id) is some(answer) and answer.judgment() is none
  }

  var answer = standing_answer(db, id)
  answer.withdrawal = Withdrawal { cause, by: tx.user_id, at: tx.now, reason }
  db.answers.put(id, answer)
}
