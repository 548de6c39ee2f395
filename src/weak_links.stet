// The matches that rest on one person. Like animals, they're worked out from the standing answers
// each time, so they change as answers come and go.
import ./pairs { Pair }
import ./state { AnswerId, State }
import ./support { Match, is_one_whale }

pub data WeakLink { id: AnswerId, pair: Pair }

// Whether it's a standing "same" whose sightings aren't joined without its author's answers.
pub spec fn is_weak_link(db: State, id: AnswerId) -> Bool {
  db.answers.row(id) is some(it)
    and it.is_standing_match()
    and not are_joined_without(db, it.author_id, it.pair)
}

// Whether they'd be one animal if all of this person's answers were withdrawn.
pub spec fn are_joined_without(db: State, user_id: Str, pair: Pair) -> Bool {
  every world: List<u32> {
    if others_matches_true_in(world, db, user_id) { is_one_whale(world, pair) }
  }
}

pub spec fn others_matches_true_in(world: [u32], db: State, user_id: Str) -> Bool {
  every id: AnswerId {
    if db.answers.row(id) is some(it) and it.is_standing_match() and it.author_id != user_id {
      is_one_whale(world, it.pair)
    }
  }
}

pub fn all(db: State) -> List<WeakLink> {
  claim every link: WeakLink {
    result.has(link) == (is_weak_link(db, link.id) and db.answers.row(link.id)?.pair == link.pair)
  }

  rows = db.answers.all().to_list()
  var matches = List<Match>()
  for (id, answer) in rows {
    if answer.is_standing_match() {
      matches.push(Match { id, pair: answer.pair, author_id: answer.author_id })
    }
  }

  support.unsupported(matches).map(it => WeakLink { id: it.id, pair: it.pair })
}
