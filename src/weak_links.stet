// The matches that rest on one person. Like animals, they're worked out from the standing answers
// each time, so they change as answers come and go.
import fields
import extra/data_table { Query, ServerPage }
import server/backend { Staff }
import ./answers
import ./grouping { Grouping }
import ./pairs { Overlap, Pair }
import ./sightings { card_of }
import ./state { AnswerId, SightingNumber, State }
import ./support { Match, is_one_whale }

pub data WeakLink { id: AnswerId, pair: Pair }

// Whether it's a standing "same" whose sightings aren't joined without its author's answers.
pub spec fn is_weak_link(db: State, id: AnswerId) -> Bool {
  db.answers.row(id) is some(it)
    and it.is_standing_match()
    and not are_joined_without(db, it.author_id, it.pair)
}

// Whether they'd be one animal if all of this person's answers were withdrawn.
pub spec fn are_joined_without(db: State, user_id: Str, pair: Pair) -> Bool {
  every world: List<u32> {
    if others_matches_true_in(world, db, user_id) { is_one_whale(world, pair) }
  }
}

pub spec fn others_matches_true_in(world: [u32], db: State, user_id: Str) -> Bool {
  every id: AnswerId {
    if db.answers.row(id) is some(it) and it.is_standing_match() and it.author_id != user_id {
      is_one_whale(world, it.pair)
    }
  }
}

pub fn all(db: State) -> List<WeakLink> {
  claim every link: WeakLink {
    result.has(link) == (is_weak_link(db, link.id) and db.answers.row(link.id)?.pair == link.pair)
  }

  rows = db.answers.all().to_list()
  var matches = List<Match>()
  for (id, answer) in rows {
    if answer.is_standing_match() {
      matches.push(Match { id, pair: answer.pair, author_id: answer.author_id })
    }
  }

  support.unsupported(matches).map(it => WeakLink { id: it.id, pair: it.pair })
}

pub data ListedLink {
  key id: AnswerId,
  first: SightingNumber,
  second: SightingNumber,
  animal: SightingNumber,
  author: Text,
  overlap: Overlap,
  is_one_side: Bool,
}

pub ListedLink is fields.Fields

fn ListedLink.new(db: State, grouping: Grouping, link: WeakLink) -> ListedLink {
  Pair { first, second } = link.pair
  ListedLink {
    id: link.id,
    first,
    second,
    animal: grouping.animal_of(first),
    author: answers.listed(db, link.id).author,
    overlap: db.overlap(link.pair),
    is_one_side: card_of(db, first).side == card_of(db, second).side,
  }
}

// It has one order, so only the query's page is read.
export query list(_: Staff, db: State, query: Query) -> ServerPage<ListedLink> {
  grouping = db.grouping()
  var found = all(db).map(link => ListedLink(db, grouping, link))
  found.sort_by(it => (it.overlap.share(), it.first, it.second))
  query.page_of(found)
}
