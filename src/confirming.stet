// A researcher's second opinion on a weak link, which she gives from the pair's comparison.
import calls { Seen }
import server/backend { Staff, Tx }
import ./access
import ./answers { ListedAnswer }
import ./pairs { Pair }
import ./recording
import ./state { Answer, State }
import ./weak_links

// `obstacle` says why she can't confirm it, if she can't.
pub data Confirmable { answer: ListedAnswer, obstacle: Text? }

pub fn weak_link_at(db: State, staff: Staff, pair: Pair) -> Confirmable? {
  link = try weak_links.all(db).first_where(it => it.pair == pair)
  Confirmable {
    answer: answers.listed(db, link.id),
    obstacle: access.reason_not_to_confirm(db, staff.id, pair),
  }
}

// It's saved even if someone else has just confirmed it too, as any answer that agrees is.
export mutation confirm(staff: Staff, edit db: State, edit tx: Tx, seen: Seen<ListedAnswer>) {
  spec shown = (old db).answers.row(seen.value.id)
  spec id = (old db).answers.size() + 1

  // The match that she saw still stands, and she may give an opinion on it.
  claim if succeeds {
    shown is some(it) and it.is_standing_match() and access.may_confirm(old db, staff.id, it.pair)
  }

  // It saves her own "same" for that pair, and changes no other answer and nobody else's dispute.
  claim if succeeds and shown is some(it) and (old db).answers_agree() {
    db.answers.row(id) is some(saved)
      and (saved.pair, saved.author_id) == (it.pair, tx.user_id)
      and saved.is_standing_match()
      and db.answers.differs_only_at((old db).answers, id)
      and db.disputes.differs_only_at(
        (old db).disputes,
        (it.pair.first, it.pair.second, tx.user_id),
      )
  }

  // So it can never remake a match that has been withdrawn.
  claim every it: Pair {
    db.are_one_animal(it.first, it.second) == (old db).are_one_animal(it.first, it.second)
  }

  link = db.answers.get(seen.value.id) else fail calls.not_found("There's no such answer.")
  if not link.is_standing_match() {
    fail calls.invalid("That match has been withdrawn, so nothing was saved.")
  }

  seen.check_unchanged(ListedAnswer(db, seen.value.id, link))
  pair = access.existing_pair(db, staff, link.pair.first, link.pair.second)
  if access.reason_not_to_confirm(db, staff.id, pair) is some(why) { fail calls.forbidden(why) }
  _ = recording.record(edit db, Answer { pair, verdict: :same, author_id: tx.user_id, at: tx.now })
}
