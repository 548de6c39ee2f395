// Asking about pairs, and recording the answers.
import calls { Seen }
import crc
import server/backend { Tx, User }
import ../share/whales { Verdict }
import ./access
import ./disputes
import ./evidence { Evidence }
import ./pairs { Pair, Queue }
import ./sightings { Card, all_looks, card_of }
import ./state { Answer, State }

pub data Question { first: Card, second: Card }

// `spared` is how many other pairs the answer has settled.
pub type Outcome = saved(spared: Int) | refused(Evidence)

pub fn Question.new(db: State, pair: Pair) -> Question {
  Question { first: card_of(db, pair.first), second: card_of(db, pair.second) }
}

// Returns none if there's nothing left for this user to answer.
export query next(user: User, db: State) -> Question? {
  // Nobody is asked about a pair whose answer follows from the standing answers.
  claim if succeeds and result is some(Question { first, second }) and db.answers_agree() {
    db.is_open(first.number, second.number)
  }

  open = pairs.open_pairs(all_looks(db), db.grouping())
  Question(db, try queue_for(db, user).choose(open))
}

fn queue_for(db: State, user: User) -> Queue {
  var queue = Queue { seed: crc.crc32(0, user.id) }
  for row in db.answers.all() {
    answer = row.value()
    if access.bars_another_answer(user.id, answer) { queue.not_for_her.add(answer.pair) }
    if answer.verdict == :unsure and answer.withdrawal is none {
      queue.unsure_counts.increment(answer.pair)
    }
  }

  queue
}

// An answer that agrees with what's already known is saved too. It then holds the animal together
// if another is withdrawn.
export mutation answer(
  user: User,
  edit db: State,
  edit tx: Tx,
  seen: Seen<Question>,
  verdict: Verdict,
) -> Outcome {
  pair = access.pair_to_answer(db, user, seen.value.first.number, seen.value.second.number)
  seen.check_unchanged(
    Question(db, pair),
    "A researcher has just corrected one of these sightings.",
  )
  given = Answer { pair, verdict, author_id: tx.user_id, at: tx.now }
  outcome = record(edit db, given)
  disputes.note(edit db, given, was_refused: outcome is :refused(_))
  outcome
}

// Saves the answer, unless it contradicts those that stand.
pub fn record(edit db: State, take answer: Answer) -> Outcome {
  claim if old db.answers_agree() { db.answers_agree() }

  // It's refused only if it can't be true together with them, and then nothing is saved.
  claim if result is :refused(_) { identical(db, old db) }
  claim if old db.answers_agree() { (result is :saved(_)) == (old db).could_add(old answer) }
  claim if result is :saved(spared) {
    db.answers.row((old db).answers.size() + 1) == Answer { ..old answer, spared }
  }

  if answer.judgment() is some(judgment) {
    grouping = db.grouping()
    if not grouping.allows(judgment) { return :refused(evidence.against(db, judgment)) }
    answer.spared = pairs.count_spared(all_looks(db), grouping, judgment)
  }

  db.answers.insert(db.answers.size() + 1, answer)
  :saved(answer.spared)
}
