// Who may do what. An export that takes `Staff` is only for researchers, and any finer test of who
// the user is goes here.
import calls
import server/backend { Staff, User }
import server/private_rows
import ../share/whales { pair_label, sighting_label }
import ./doubts { Doubts, animals_doubted_within }
import ./pairs { Pair }
import ./roles { Role }
import ./state { Answer, AnswerId, Cause, Sighting, SightingNumber, State }

// The owner of all field notes.
pub const researchers = "researchers"

pub fn is_researcher(user: User) -> Bool { user.role >= Role.researcher.rank() }

pub fn sighting(db: State, _researcher: Staff, number: SightingNumber) -> Sighting {
  db.sightings.get(number)
    else fail calls.not_found("{sighting_label(number)} isn't in the catalog.")
}

// Only an export for researchers is given a Staff to pass here.
pub fn field_notes(db: State, _researcher: Staff, number: SightingNumber) -> Text {
  stored = db.field_notes.get(number) else panic("every sighting has notes, even if blank")
  copy (stored.read(private_rows.read_as(researchers)) else panic("researchers own all notes"))
}

// The oldest comes first.
pub fn own_answers(db: State, user: User) -> List<(AnswerId, Answer)> {
  db.answers.all_with_key(it => it.author, user.id).map(row => (row.key(), row.value()))
}

pub fn existing_pair(
  db: State,
  _researcher: Staff,
  one: SightingNumber,
  other: SightingNumber,
) -> Pair {
  pair = Pair.between(one, other) else fail calls.invalid("Choose two different sightings.")
  if not db.sightings.has(one) or not db.sightings.has(other) {
    fail calls.not_found("One of these sightings isn't in the catalog any more.")
  }

  pair
}

// A researcher may answer for any two sightings, since she may know what no description shows, as
// when she saw both sides of one whale.
pub spec fn may_answer(db: State, user: User, pair: Pair) -> Bool {
  db.sightings.row(pair.first) is some(first)
    and db.sightings.row(pair.second) is some(second)
    and (user.role >= Role.researcher.rank() or first.description.is_like(second.description))
    and not db.is_barred(user.id, pair)
}

pub fn may_compare(db: State, user: User, pair: Pair) -> Bool {
  db.sightings.has(pair.first)
    and db.sightings.has(pair.second)
    and (is_researcher(user) or db.is_similar_pair(pair))
}

// Returns why an earlier answer of theirs keeps them from answering for this pair, if one does.
pub fn reason_barred(db: State, user_id: Str, pair: Pair) -> Text? {
  claim (result is not none) == db.is_barred(user_id, pair)

  own = db.answers_by(user_id)
  if own.first_where(it => it.pair == pair and bars_another_answer(user_id, it)) is some(earlier) {
    if earlier.withdrawal is none { return "You've already answered for this pair." }
    return "Your answer for this pair was withdrawn, so it's for someone else now."
  }

  if Doubts(db, user_id, own).cover(pair) { left_to_others(pair) } else { none }
}

fn left_to_others(pair: Pair) -> Text {
  label = pair_label(pair.first, pair.second)
  "Your answer about the whales in {label} was withdrawn, so that pair is for someone else."
}

// Returns why she can't match the first of these sightings with each of the others, if she can't. A
// doubt about any two of their animals stops her, since her matches would join those.
pub fn reason_not_to_join(db: State, user_id: Str, sightings: [SightingNumber]) -> Text? {
  proved require sightings.size > 0
  claim (result is none) == every it: Pair {
    not (db.was_doubted_about(user_id, it) and db.is_across(it, sightings))
      and not (it.first == sightings[0]
        and sightings[1..].has(it.second)
        and db.has_had_say(user_id, it))
  }

  if doubts.pair_among(db, user_id, sightings) is some(pair) { return left_to_others(pair) }

  others = Set.of(sightings[1..])
  own = db.answers_by(user_id)
  earlier = try own.first_where(it => {
    it.pair.first == sightings[0]
      and others.has(it.pair.second)
      and bars_another_answer(user_id, it)
  })

  if earlier.withdrawal is not none { return left_to_others(earlier.pair) }
  label = pair_label(earlier.pair.first, earlier.pair.second)
  "You've already answered “{earlier.verdict.label}” for {label}. Withdraw that answer first."
}

pub spec fn may_confirm(db: State, user_id: Str, pair: Pair) -> Bool {
  not db.is_barred(user_id, pair) and not db.was_doubted_within(user_id, pair.first)
}

// Returns why she can't give a second opinion on a match of this pair, if she can't.
pub fn reason_not_to_confirm(db: State, user_id: Str, pair: Pair) -> Text? {
  claim (result is none) == may_confirm(db, user_id, pair)

  if reason_barred(db, user_id, pair) is some(reason) { return reason }
  grouping = db.grouping()
  doubted = animals_doubted_within(db, grouping, user_id, db.answers_by(user_id))
  if not doubted.has(grouping.animal_of(pair.first)) { return none }

  "Your answer about this whale was withdrawn, so this is for someone else to confirm."
}

// Returns the pairs for which she has an answer that stands, or that was doubted.
pub fn pairs_with_her_say(db: State, user_id: Str, own: [Answer]) -> Set<Pair> {
  proved require db.are_answers_by(user_id, own)
  claim every pair: Pair { result.has(pair) == db.has_had_say(user_id, pair) }

  Set.of(own.filter_map(it => if bars_another_answer(user_id, it) { some(it.pair) } else { none }))
}

// If a researcher has doubted an answer, that pair is left to someone else.
fn bars_another_answer(user_id: Str, earlier: Answer) -> Bool {
  earlier.author_id == user_id
    and (earlier.withdrawal is none or earlier.withdrawal?.cause == Cause.doubted)
}

// Others' answers soon build on hers, so she only has long enough to mend a slip.
pub fn is_fresh(answer: Answer, now: Moment) -> Bool { now - answer.at < 10m }

pub fn answer_to_take_back(db: State, user: User, id: AnswerId, now: Moment) -> Answer {
  answer = db.answers.get(id) else fail calls.not_found()
  if answer.author_id != user.id { fail calls.not_found() }
  if not is_fresh(answer, now) {
    fail calls.forbidden("It's too late to take that back, but a researcher can withdraw it.")
  }

  answer
}
