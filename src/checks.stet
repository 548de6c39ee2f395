// A check asks someone for a second opinion on a weak link. It's the only question that's asked
// about a pair which is already settled.
import ./access
import ./disputes { is_disputed, was_different_refused }
import ./doubts
import ./pairs { Pair }
import ./queue { Check }
import ./state { State }
import ./weak_links { is_weak_pair }

pub spec fn is_check_due(db: State, user_id: Str, pair: Pair) -> Bool {
  is_weak_pair(db, pair)
    and db.is_similar_pair(pair)
    and not db.is_barred(user_id, pair)
    and not db.was_doubted_within(user_id, pair.first)
    and not is_disputed(db, pair)
    and not was_different_refused(db, (pair.first, pair.second, user_id))
}

pub fn due_to(db: State, user_id: Str) -> List<Check> {
  claim every it in result {
    is_check_due(db, user_id, it.pair) and it.share == db.share_in_common(it.pair)
  }

  claim every pair: Pair {
    if is_check_due(db, user_id, pair) {
      any it in result { it.pair == pair }
    }
  }

  // The bar between two animals can't cover a weak link, which is within one.
  prove every pair: Pair {
    if is_weak_pair(db, pair) { db.are_one_animal(pair.first, pair.second) }
  }

  (grouping, own) = (db.grouping(), db.answers_by(user_id))
  had_say = access.pairs_with_her_say(db, user_id, own)
  doubted = doubts.animals_doubted_within(db, grouping, user_id, own)
  disputed = disputes.disputed_pairs(db, grouping)
  wanted = weak_links.all(db).map(link => link.pair).filter(pair => {
    not had_say.has(pair)
      and db.is_similar_pair(pair)
      and not doubted.has(grouping.animal_of(pair.first))
      and not disputed.has(pair)
      and not was_different_refused(db, (pair.first, pair.second, user_id))
  })

  prove every pair: Pair { wanted.has(pair) == is_check_due(db, user_id, pair) }
  wanted.map(pair => Check { pair, share: db.overlap(pair).millionths() })
}
