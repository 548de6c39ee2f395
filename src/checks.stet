// A check asks someone for a second opinion on a weak link. It's the only question that's asked
// about a pair which is already settled.
import ./disputes { is_disputed, was_different_refused }
import ./doubts
import ./pairs { Check, Pair }
import ./state { AnswerId, State }
import ./weak_links { is_weak_link }

pub spec fn is_check_due(db: State, user_id: Str, pair: Pair) -> Bool {
  is_worth_checking(db, user_id, pair) and not db.is_barred(user_id, pair)
}

pub spec fn is_worth_checking(db: State, user_id: Str, pair: Pair) -> Bool {
  (any id: AnswerId { is_weak_link(db, id) and db.answers.row(id)?.pair == pair })
    and db.is_similar_pair(pair)
    and not db.was_doubted_within(user_id, pair.first)
    and not is_disputed(db, pair)
    and not was_different_refused(db, (pair.first, pair.second, user_id))
}

// Returns the checks that are due to her, along with any that she's barred from.
pub fn worth_asking(db: State, user_id: Str) -> List<Check> {
  claim every it: Check {
    result.has(it)
      == (is_worth_checking(db, user_id, it.pair) and it.share == db.overlap(it.pair).share())
  }

  grouping = db.grouping()
  doubted = doubts.animals_doubted_within(db, grouping, user_id)
  disputed = disputes.disputed_pairs(db, grouping)
  weak_links.all(db)
    .map(link => link.pair)
    .filter(pair => {
      db.is_similar_pair(pair)
        and not doubted.has(grouping.animal_of(pair.first))
        and not disputed.has(pair)
        and not was_different_refused(db, (pair.first, pair.second, user_id))
    })
    .map(pair => Check { pair, share: db.overlap(pair).share() })
}
