// A volunteer's current session, and taking back a slip.
import server/backend { Now, Tx, User }
import ../share/whales { Verdict }
import ./access
import ./answers { ListedAnswer }
import ./checks { is_check_due }
import ./matching { Question }
import ./state { AnswerId, Cause, State }
import ./withdrawals

// A pause this long ends a session.
const longest_pause = 30m

pub data Tally {
  // The session's standing answers, with the oldest first.
  verdicts: List<Verdict> = [],
  spared: Int = 0,
  // The latest of them, while it can still be taken back.
  undoable: ListedAnswer? = none,
}

export query tally(user: User, now: Now, db: State) -> Tally {
  var found = Tally {}, later: Moment = now
  for (id, answer) in access.own_answers(db, user).reversed() {
    if later - answer.at >= longest_pause { break }
    later = answer.at
    if answer.withdrawal is not none { continue }
    if found.verdicts.is_empty() and access.is_fresh(answer, now) {
      found.undoable = ListedAnswer(db, id, answer)
    }

    found.verdicts.push(answer.verdict)
    found.spared += answer.spared
  }

  found.verdicts.reverse()
  found
}

// Returns the pair to ask again, if it's open and isn't for someone else, or is due to her as a
// check.
export mutation take_back(user: User, edit db: State, edit tx: Tx, id: AnswerId) -> Question? {
  spec given = (old db).answers.row(id)
  claim succeeds
    == (given is some(it)
      and it.author_id == user.id
      and it.withdrawal is none
      and tx.now - it.at < 10m)
  claim db.answers.differs_only_at((old db).answers, id)
  claim if succeeds { db.answers.row(id)?.withdrawal?.cause == Cause.taken_back }
  claim if succeeds and given is some(it) and db.answers_agree() {
    (result is not none)
        == ((db.is_open(it.pair.first, it.pair.second) and not db.is_barred(user.id, it.pair))
          or is_check_due(db, user.id, it.pair))
      and if result is some(question) { question.shows(db, it.pair) }
  }

  pair = access.answer_to_take_back(db, user, id, tx.now).pair
  withdrawals.mark_withdrawn(edit db, tx, id, :taken_back)
  is_asked_again = if db.grouping().known_same(pair.first, pair.second) is none {
    access.reason_barred(db, user.id, pair) is none
  } else {
    checks.due_to(db, user.id).any(it => it.pair == pair)
  }

  if is_asked_again { Question(db, pair) } else { none }
}
