// Proves that a volunteer learns nothing of the field notes, and nothing from a wrong guess at a
// question. Each function here makes a call twice, changing only what she mustn't know, and returns
// whether it went the same way. Nothing calls them.
//
// Add to them if a new export takes both a `User` and the State, or is given field notes.
import calls { Edit, Seen }
import extra/data_table { Query }
import server/backend { Now, Staff, Tx, User }
import server/private_rows { Private }
import server/store
import ../share/whales { Verdict }
import ./account
import ./answers
import ./corrections
import ./matching { Question }
import ./overview
import ./pairs { Pair }
import ./roles { Role }
import ./sessions
import ./sightings { Entry }
import ./state { AnswerId, Remarks, SightingNumber, State }

pub type FieldNotes = store.Table<SightingNumber, Private<Remarks>>

// A refusal could give a secret away too, so it's compared as well.
type Reply<T, E> = sent(T) | refused(E)

fn reply<T, E>(call: fn() -> T fails E) -> Reply<T, E> {
  :sent(call() catch refusal { return :refused(refusal) })
}

fn with_notes(db: State, notes: FieldNotes) -> State {
  var other = copy db
  other.field_notes = copy notes
  other
}

// Makes the change to a copy. Returns its reply, and all that's then saved apart from the notes.
fn effects<T, E>(take db: State, change: fn(edit State) -> T fails E) -> (Reply<T, E>, State) {
  sent = reply(() => change(edit db))
  db.field_notes = store.Table()
  (sent, db)
}

fn are_identical<T>(one: T, other: T) -> ProofOnly<Bool> { proof_only(identical(one, other)) }

// ## What a volunteer is sent

pub fn no_query_shows_notes(
  db: State,
  notes: FieldNotes,
  user: User,
  now: Now,
  query: Query,
) -> ProofOnly<Bool> fails nothing {
  claim result

  other = with_notes(db, notes)
  are_identical(
    (
      reply(() => account.my_name(user, db)),
      reply(() => answers.mine(user, db, query)),
      reply(() => matching.next(user, db)),
      reply(() => overview.totals(user, db)),
      reply(() => sessions.tally(user, now, db)),
    ),
    (
      reply(() => account.my_name(user, other)),
      reply(() => answers.mine(user, other, query)),
      reply(() => matching.next(user, other)),
      reply(() => overview.totals(user, other)),
      reply(() => sessions.tally(user, now, other)),
    ),
  )
}

pub fn answering_shows_no_notes(
  db: State,
  notes: FieldNotes,
  user: User,
  edit tx: Tx,
  seen: Seen<Question>,
  verdict: Verdict,
) -> ProofOnly<Bool> fails nothing {
  claim result

  first = effects(copy db, it => matching.answer(user, edit it, edit tx, seen, verdict))
  second =
    effects(with_notes(db, notes), it => matching.answer(user, edit it, edit tx, seen, verdict))
  are_identical(first, second)
}

pub fn taking_back_shows_no_notes(
  db: State,
  notes: FieldNotes,
  user: User,
  edit tx: Tx,
  id: AnswerId,
) -> ProofOnly<Bool> fails nothing {
  claim result

  first = effects(copy db, it => sessions.take_back(user, edit it, edit tx, id))
  second = effects(with_notes(db, notes), it => sessions.take_back(user, edit it, edit tx, id))
  are_identical(first, second)
}

// ## What a made-up question gives away

// Unless she already has a similar pair exactly right, she gets an empty catalog's reply.
pub fn a_wrong_guess_shows_nothing(
  db: State,
  user: User,
  edit tx: Tx,
  seen: Seen<Question>,
  verdict: Verdict,
) -> ProofOnly<Bool> fails nothing {
  claim result or user.role >= Role.researcher.rank() or is_a_real_question(seen.value, db)

  (first, _) = effects(copy db, it => matching.answer(user, edit it, edit tx, seen, verdict))
  (second, _) = effects(State {}, it => matching.answer(user, edit it, edit tx, seen, verdict))
  are_identical(first, second)
}

spec fn is_a_real_question(question: Question, db: State) -> Bool {
  Pair.between(question.first.number, question.second.number) is some(pair)
    and question.shows(db, pair)
    and db.is_similar_pair(pair)
}

// ## Where a researcher's notes are saved

pub fn adding_copies_no_notes(
  db: State,
  staff: Staff,
  edit tx: Tx,
  entry: Entry,
  field_notes: Remarks,
) -> ProofOnly<Bool> fails nothing {
  claim result

  other = Entry { ..entry, field_notes }
  (_, first) = effects(copy db, it => sightings.add(staff, edit it, edit tx, entry))
  (_, second) = effects(copy db, it => sightings.add(staff, edit it, edit tx, other))
  are_identical(first, second)
}

pub fn correcting_copies_no_notes(
  db: State,
  staff: Staff,
  edit tx: Tx,
  number: SightingNumber,
  was: Entry,
  entry: Entry,
  field_notes: Remarks,
) -> ProofOnly<Bool> fails nothing {
  claim result

  (change, other) = (Edit.of(was, entry), Edit.of(was, Entry { ..entry, field_notes }))
  (_, first) = effects(copy db, it => corrections.correct(staff, edit it, edit tx, number, change))
  (_, second) = effects(copy db, it => corrections.correct(staff, edit it, edit tx, number, other))
  are_identical(first, second)
}
