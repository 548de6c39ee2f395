// The two calls of the Match screen. choosing.stet picks her question, and recording.stet saves her
// answer.
import calls { Seen }
import server/backend { Tx, User }
import ../share/whales { Verdict }
import ./access
import ./checks { is_check_due }
import ./choosing { is_first_check, is_first_open_pair, is_open_pair_due, is_time_for_check }
import ./pairs { Pair }
import ./recording { Outcome, is_outcome_of }
import ./sightings { Card, card_of }
import ./state { Answer, State, matches_join_only_their_animals }

pub data Question { first: Card, second: Card }

pub fn Question.new(db: State, pair: Pair) -> Question {
  Question { first: card_of(db, pair.first), second: card_of(db, pair.second) }
}

pub spec fn Question.shows(self, db: State, pair: Pair) -> Bool {
  @first.shows(db, pair.first) and @second.shows(db, pair.second)
}

// Returns none if there's nothing left for this user to answer.
export query next(user: User, db: State) -> Question? {
  // Nobody is asked about a pair whose answer follows, unless it's a check that's due to her.
  claim if succeeds and result is some(Question { first, second }) and db.answers_agree() {
    db.is_open(first.number, second.number)
      or (Pair.between(first.number, second.number) is some(it) and is_check_due(db, user.id, it))
  }

  // No pair goes unasked: she's told that nothing is left only if no pair or check is due to her.
  claim succeeds
    and if result is none and db.answers_agree() {
      every pair: Pair {
        not is_open_pair_due(db, user.id, pair) and not is_check_due(db, user.id, pair)
      }
    }

  // She's shown the kind whose turn it is, and the first of that kind.
  claim if succeeds and result is some(question) and db.answers_agree() {
    any pair: Pair {
      question.shows(db, pair)
        and if is_time_for_check(db, user.id) {
          is_first_check(db, user.id, pair)
        } else {
          is_first_open_pair(db, user.id, pair)
        }
    }
  }

  Question(db, try choosing.pair_for(db, user.id))
}

// An answer that agrees with what's already known is saved too. It then holds the animal together
// if another is withdrawn.
export mutation answer(
  user: User,
  edit db: State,
  edit tx: Tx,
  seen: Seen<Question>,
  verdict: Verdict,
) -> Outcome {
  spec asked = Pair.between(seen.value.first.number, seen.value.second.number)

  // It's considered exactly when she may answer, and saw both sightings as they now are.
  claim succeeds
    == (asked is some(it) and access.may_answer(old db, user, it) and seen.value.shows(old db, it))

  // What's saved or refused is the answer that she gave, for the pair that she saw.
  claim if succeeds and asked is some(it) {
    is_outcome_of(
      Answer { pair: it, verdict, author_id: tx.user_id, at: tx.now },
      result,
      old db,
      db,
    )
  }

  // Whichever pair it's for, her answer never joins two sightings that she was doubted about.
  claim every it: Pair {
    if (old db).was_doubted_about(user.id, it) and db.are_one_animal(it.first, it.second) {
      (old db).are_one_animal(it.first, it.second)
    }
  }

  // Disagreeing, with a check or with anything else, never regroups the catalog.
  claim if verdict != :same {
    every it: Pair {
      db.are_one_animal(it.first, it.second) == (old db).are_one_animal(it.first, it.second)
    }
  }

  pair = Pair.between(seen.value.first.number, seen.value.second.number)
    else fail calls.invalid("Choose two different sightings.")

  // These share one refusal, so that a made-up question gives nothing away.
  if not access.may_compare(db, user, pair) or seen.value != Question(db, pair) {
    fail calls.invalid("A researcher has just corrected or removed one of these sightings.")
      .with_code("changed_elsewhere")
  }

  if access.reason_barred(db, user.id, pair) is some(reason) { fail calls.forbidden(reason) }
  outcome = recording.record(edit db, Answer { pair, verdict, author_id: tx.user_id, at: tx.now })
  prove every it: Pair {
    if not (old db).are_one_animal(it.first, it.second)
        and not (old db).are_of_same_animals(it, pair) {
      not db.are_one_animal(it.first, it.second)
    }
  } by {
    matches_join_only_their_animals(old db, db, [pair.first, pair.second], it)
  }

  outcome
}
