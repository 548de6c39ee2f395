// Asking about pairs, and recording the answers.
import calls { Seen }
import crc
import server/backend { Tx, User }
import ../share/whales { Verdict }
import ./access
import ./account
import ./conflicts
import ./grouping { Grouping }
import ./judgments { Judgment, all_true_in, can_add, can_all_be_true, is_true_in }
import ./pairs { Pair, Queue }
import ./sightings { Card, all_looks, card_of }
import ./state { Answer, AnswerId, State, judgment_of }

pub data Question { first: Card, second: Card }

// An earlier answer, which leads on to the sighting `to`.
pub data Link { key id: AnswerId, verdict: Verdict, author: Text, at: Moment, to: Card }

// The answers that rule one out, as a chain from its first sighting to its second.
pub data Conflict { start: Card, links: List<Link> }

// `spared` is how many other pairs the answer has settled.
pub type Outcome = saved(spared: Int) | refused(Conflict)

pub fn Question.new(db: State, pair: Pair) -> Question {
  Question { first: card_of(db, pair.first), second: card_of(db, pair.second) }
}

// Returns none if there's nothing left for this user to answer.
export query next(user: User, db: State) -> Question? {
  open = pairs.open_pairs(all_looks(db), db.grouping())
  Question(db, try queue_for(db, user).choose(open))
}

pub fn queue_for(db: State, user: User) -> Queue {
  var queue = Queue { seed: crc.crc32(0, user.id) }
  for row in db.answers.all() {
    answer = row.value()
    if access.bars_another_answer(user, answer) { queue.not_for_her.add(answer.pair) }
    if answer.verdict == :unsure and answer.withdrawal is none {
      queue.unsure_counts.increment(answer.pair)
    }
  }

  queue
}

// An answer that agrees with what's already known is saved too. It then holds the animal together
// if another is withdrawn.
export mutation answer(
  user: User,
  edit db: State,
  edit tx: Tx,
  seen: Seen<Question>,
  verdict: Verdict,
) -> Outcome {
  pair = access.pair_to_answer(db, user, seen.value.first.number, seen.value.second.number)
  seen.check_unchanged(
    Question(db, pair),
    "A researcher has just corrected one of these sightings.",
  )
  record(edit db, Answer { pair, verdict, author_id: tx.user_id, at: tx.now })
}

// Saves the answer, unless it contradicts those that stand.
pub fn record(edit db: State, take answer: Answer) -> Outcome {
  claim if old db.answers_agree() { db.answers_agree() }

  // It's refused only if it can't be true together with them, and then nothing is saved.
  claim if result is :refused(_) { identical(db, old db) }
  claim if old db.answers_agree() { (result is :saved(_)) == (old db).could_add(old answer) }

  if answer.judgment() is some(judgment) {
    grouping = db.grouping()
    if not grouping.allows(judgment) { return :refused(conflict(db, judgment)) }
    answer.spared = pairs.count_spared(all_looks(db), grouping, judgment)
  }

  db.answers.insert(db.answers.size() + 1, answer)
  :saved(answer.spared)
}

pub fn conflict(db: State, refused: Judgment) -> Conflict {
  var ids = List<AnswerId>(), judgments = List<Judgment>()
  for row in db.answers.all() {
    judgments.push(row.value().judgment() else continue)
    ids.push(row.key())
  }

  var links = List<Link>(), reached = refused.first
  for position in conflicts.chain_against(judgments, refused) {
    id = ids[position]
    Answer { pair, verdict, author_id, at, .. } = db.answers.get(id) else panic("it was just read")
    reached = if pair.first == reached { pair.second } else { pair.first }
    author = account.name_of(db, author_id)
    links.push(Link { id, verdict, author, at, to: card_of(db, reached) })
  }

  Conflict { start: card_of(db, refused.first), links }
}
