// Chooses the pair that someone is asked about next, which is either an open pair or a check.
import crc
import ./access
import ./checks { is_check_due }
import ./doubts { Doubts }
import ./pairs { Pair }
import ./queue { Queue, is_similar_pair }
import ./sightings { all_looks }
import ./state { Answer, State }

// Returns none if neither kind is due to her.
pub fn pair_for(db: State, user_id: Str) -> Pair? {
  queue = queue_for(db, user_id)
  if db.answers.count_by(it => it.author, user_id) % 3 == 2 {
    next_check(db, user_id, queue) else try next_open_pair(db, user_id, queue)
  } else {
    next_open_pair(db, user_id, queue) else try next_check(db, user_id, queue)
  }
}

fn next_open_pair(db: State, user_id: Str, queue: Queue) -> Pair? {
  proved require is_queue_of(queue, db)
  claim if db.answers_agree() {
    if result is some(pair) {
      is_first_open_pair(db, user_id, pair)
    } else {
      every pair: Pair { not is_open_pair_due(db, user_id, pair) }
    }
  }

  (looks, grouping, own) = (all_looks(db), db.grouping(), db.answers_by(user_id))
  (doubts, had_say) = (Doubts(db, user_id, own), access.pairs_with_her_say(db, user_id, own))
  prove every pair: Pair { is_similar_pair(looks, pair) == db.is_similar_pair(pair) }

  prove if db.answers_agree() {
    every pair: Pair {
      is_open_pair_due(db, user_id, pair)
        == (is_similar_pair(looks, pair)
          and grouping.known_same(pair.first, pair.second) is none
          and not doubts.cover(pair)
          and not had_say.has(pair))
    }
  }

  queue.choose_open_pair(looks, pair => {
    grouping.known_same(pair.first, pair.second) is none
      and not doubts.cover(pair)
      and not had_say.has(pair)
  })
}

fn next_check(db: State, user_id: Str, queue: Queue) -> Pair? {
  proved require is_queue_of(queue, db)
  claim if result is some(pair) {
    is_first_check(db, user_id, pair)
  } else {
    every pair: Pair { not is_check_due(db, user_id, pair) }
  }

  queue.choose_check(checks.due_to(db, user_id))?.pair
}

fn queue_for(db: State, user_id: Str) -> Queue {
  claim is_queue_of(result, db)

  var queue = Queue { seed: crc.crc32(0, user_id) }
  rows = db.answers.all().to_list()
  for at, (_, answer) in rows {
    invariant every pair: Pair {
      queue.times_unsure(pair) == rows[..at].count(((_, it)) => is_unsure_of(it, pair))
    }

    if answer.verdict == :unsure and answer.withdrawal is none {
      queue.unsure_counts.get_or_insert(answer.pair, 0) += 1
    }
  }

  queue
}

// ## What that's proved against

// An open pair is due to someone if it's similar, and she isn't barred from it.
pub spec fn is_open_pair_due(db: State, user_id: Str, pair: Pair) -> Bool {
  db.is_similar_pair(pair)
    and db.is_open(pair.first, pair.second)
    and not db.is_barred(user_id, pair)
}

// Every third question is a check while both kinds are due. Her withdrawn answers count too.
pub spec fn is_time_for_check(db: State, user_id: Str) -> Bool {
  (any pair: Pair { is_check_due(db, user_id, pair) })
    and (db.answers.count_by(it => it.author, user_id) % 3 == 2
      or every pair: Pair { not is_open_pair_due(db, user_id, pair) })
}

// No other has stumped fewer people.
pub spec fn is_first_open_pair(db: State, user_id: Str, pair: Pair) -> Bool {
  is_open_pair_due(db, user_id, pair) and every other: Pair {
    if is_open_pair_due(db, user_id, other) { times_unsure(db, pair) <= times_unsure(db, other) }
  }
}

// No other has stumped fewer people, or as many with a lower share of markings in common.
pub spec fn is_first_check(db: State, user_id: Str, pair: Pair) -> Bool {
  is_check_due(db, user_id, pair) and every other: Pair {
    if is_check_due(db, user_id, other) {
      (times_unsure(db, pair), db.share_in_common(pair))
        <= (times_unsure(db, other), db.share_in_common(other))
    }
  }
}

spec fn times_unsure(db: State, pair: Pair) -> Int {
  db.answers.entries().count(((_, it)) => is_unsure_of(it, pair))
}

spec fn is_unsure_of(it: Answer, pair: Pair) -> Bool {
  it.pair == pair and it.verdict == :unsure and it.withdrawal is none
}

spec fn is_queue_of(queue: Queue, db: State) -> Bool {
  every pair: Pair { queue.times_unsure(pair) == times_unsure(db, pair) }
}
