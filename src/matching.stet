// Asking about pairs, and recording the answers.
import calls { Seen }
import crc
import server/backend { Tx, User }
import ../share/whales { Verdict }
import ./access
import ./checks { is_check_due }
import ./doubts { Doubts }
import ./pairs { Pair, Queue }
import ./recording { Outcome, is_outcome_of }
import ./sightings { Card, all_looks, card_of }
import ./state { Answer, State, a_match_joins_only_its_animals }
import ./weak_links { is_weak_pair }

pub data Question { first: Card, second: Card }

pub fn Question.new(db: State, pair: Pair) -> Question {
  Question { first: card_of(db, pair.first), second: card_of(db, pair.second) }
}

pub spec fn Question.shows(self, db: State, pair: Pair) -> Bool {
  @first.shows(db, pair.first) and @second.shows(db, pair.second)
}

// Returns none if there's nothing left for this user to answer.
export query next(user: User, db: State) -> Question? {
  // Nobody is asked about a pair whose answer follows, unless it's a check that's due to her.
  claim if succeeds and result is some(Question { first, second }) and db.answers_agree() {
    db.is_open(first.number, second.number)
      or (Pair.between(first.number, second.number) is some(it) and is_check_due(db, user.id, it))
  }

  // No pair goes unasked: she's told that nothing is left only if no pair or check is due to her.
  claim succeeds
    and if result is none and db.answers_agree() {
      every pair: Pair {
        not is_due(db, user.id, pair) and not is_check_due(db, user.id, pair)
      }
    }

  // She's shown the kind whose turn it is, and the first of that kind.
  claim if succeeds and result is some(question) and db.answers_agree() {
    any pair: Pair {
      question.shows(db, pair)
        and if is_time_for_check(db, user.id) {
          is_first_check(db, user.id, pair)
        } else {
          is_first_open_pair(db, user.id, pair)
        }
    }
  }

  queue = queue_for(db, user)
  pair = if db.answers.count_by(it => it.author, user.id) % 3 == 2 {
    next_check(db, user, queue) else try next_open_pair(db, user, queue)
  } else {
    next_open_pair(db, user, queue) else try next_check(db, user, queue)
  }

  Question(db, pair)
}

// Every third question is a check while both kinds are due. Her withdrawn answers count too.
spec fn is_time_for_check(db: State, user_id: Str) -> Bool {
  (any pair: Pair { is_check_due(db, user_id, pair) })
    and (db.answers.count_by(it => it.author, user_id) % 3 == 2
      or every pair: Pair { not is_due(db, user_id, pair) })
}

// No other has stumped fewer people.
spec fn is_first_open_pair(db: State, user_id: Str, pair: Pair) -> Bool {
  is_due(db, user_id, pair) and every other: Pair {
    if is_due(db, user_id, other) { times_unsure(db, pair) <= times_unsure(db, other) }
  }
}

// No other has stumped fewer people, or as many with a lower share of markings in common.
spec fn is_first_check(db: State, user_id: Str, pair: Pair) -> Bool {
  is_check_due(db, user_id, pair) and every other: Pair {
    if is_check_due(db, user_id, other) {
      (times_unsure(db, pair), db.share_in_common(pair))
        <= (times_unsure(db, other), db.share_in_common(other))
    }
  }
}

fn next_open_pair(db: State, user: User, queue: Queue) -> Pair? {
  proved require is_queue_of(queue, db, user.id)
  claim if db.answers_agree() {
    if result is some(pair) {
      is_first_open_pair(db, user.id, pair)
    } else {
      every pair: Pair { not is_due(db, user.id, pair) }
    }
  }

  (looks, grouping, doubts) = (all_looks(db), db.grouping(), Doubts(db, user.id))
  prove every pair: Pair {
    pairs.is_similar_pair(looks, pair) == db.is_similar_pair(pair)
  }

  prove if db.answers_agree() {
    every pair: Pair {
      is_due(db, user.id, pair)
        == (pairs.is_similar_pair(looks, pair)
          and grouping.known_same(pair.first, pair.second) is none
          and not doubts.cover(pair)
          and not queue.not_for_her.has(pair))
    }
  }

  queue.choose(looks, pair => {
    grouping.known_same(pair.first, pair.second) is none and not doubts.cover(pair)
  })
}

fn next_check(db: State, user: User, queue: Queue) -> Pair? {
  proved require is_queue_of(queue, db, user.id)
  claim if result is some(pair) {
    is_first_check(db, user.id, pair)
  } else {
    every pair: Pair { not is_check_due(db, user.id, pair) }
  }

  worth_asking = checks.worth_asking(db, user.id)
  prove every pair: Pair {
    if is_weak_pair(db, pair) { db.are_one_animal(pair.first, pair.second) }
  }

  prove every pair: Pair {
    is_check_due(db, user.id, pair)
      == (not queue.not_for_her.has(pair) and any it in worth_asking { it.pair == pair })
  }

  queue.choose_check(worth_asking)?.pair
}

// An open pair is due to someone if it's similar, and she isn't barred from it.
spec fn is_due(db: State, user_id: Str, pair: Pair) -> Bool {
  db.is_similar_pair(pair)
    and db.is_open(pair.first, pair.second)
    and not db.is_barred(user_id, pair)
}

spec fn times_unsure(db: State, pair: Pair) -> Int {
  db.answers.entries().count(((_, it)) => is_unsure_of(it, pair))
}

spec fn is_unsure_of(it: Answer, pair: Pair) -> Bool {
  it.pair == pair and it.verdict == :unsure and it.withdrawal is none
}

spec fn is_queue_of(queue: Queue, db: State, user_id: Str) -> Bool {
  (every pair: Pair { queue.not_for_her.has(pair) == db.has_had_say(user_id, pair) })
    and every pair: Pair { queue.times_unsure(pair) == times_unsure(db, pair) }
}

fn queue_for(db: State, user: User) -> Queue {
  claim is_queue_of(result, db, user.id)

  var queue = Queue { seed: crc.crc32(0, user.id) }
  rows = db.answers.all().to_list()
  for at, (_, answer) in rows {
    invariant every pair: Pair {
      queue.times_unsure(pair) == rows[..at].count(((_, it)) => is_unsure_of(it, pair))
    }

    invariant every pair: Pair {
      queue.not_for_her.has(pair)
        == any (_, it) in rows[..at] { it.pair == pair and access.bars_another_answer(user.id, it) }
    }

    if access.bars_another_answer(user.id, answer) { queue.not_for_her.add(answer.pair) }
    if answer.verdict == :unsure and answer.withdrawal is none {
      queue.unsure_counts.get_or_insert(answer.pair, 0) += 1
    }
  }

  prove every (id, it) in rows { db.answers.row(id) == it }
  prove every (_, it) in rows {
    if access.bars_another_answer(user.id, it) { db.has_had_say(user.id, it.pair) }
  }

  queue
}

// An answer that agrees with what's already known is saved too. It then holds the animal together
// if another is withdrawn.
export mutation answer(
  user: User,
  edit db: State,
  edit tx: Tx,
  seen: Seen<Question>,
  verdict: Verdict,
) -> Outcome {
  spec asked = Pair.between(seen.value.first.number, seen.value.second.number)

  // It's considered exactly when she may answer, and saw both sightings as they now are.
  claim succeeds
    == (asked is some(it) and access.may_answer(old db, user, it) and seen.value.shows(old db, it))

  // What's saved or refused is the answer that she gave, for the pair that she saw.
  claim if succeeds and asked is some(it) {
    is_outcome_of(
      Answer { pair: it, verdict, author_id: tx.user_id, at: tx.now },
      result,
      old db,
      db,
    )
  }

  // Whichever pair it's for, her answer never joins two sightings that she was doubted about.
  claim every it: Pair {
    if (old db).was_doubted_about(user.id, it) and db.are_one_animal(it.first, it.second) {
      (old db).are_one_animal(it.first, it.second)
    }
  }

  // Disagreeing, with a check or with anything else, never regroups the catalog.
  claim if verdict != :same {
    every it: Pair {
      db.are_one_animal(it.first, it.second) == (old db).are_one_animal(it.first, it.second)
    }
  }

  pair = Pair.between(seen.value.first.number, seen.value.second.number)
    else fail calls.invalid("Choose two different sightings.")

  // These share one refusal, so that a made-up question gives nothing away.
  if not access.may_compare(db, user, pair) or seen.value != Question(db, pair) {
    fail calls.invalid("A researcher has just corrected or removed one of these sightings.")
      .with_code("changed_elsewhere")
  }

  if access.reason_barred(db, user.id, pair) is some(reason) { fail calls.forbidden(reason) }
  outcome = recording.record(edit db, Answer { pair, verdict, author_id: tx.user_id, at: tx.now })
  prove every it: Pair {
    if not (old db).are_one_animal(it.first, it.second)
        and not (old db).are_of_same_animals(it, pair) {
      not db.are_one_animal(it.first, it.second)
    }
  } by {
    a_match_joins_only_its_animals(old db, db, pair, it)
  }

  outcome
}
