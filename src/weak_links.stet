// A weak link is a match that rests on one person. Like animals, weak links are worked out from the
// standing answers each time, so they change as answers come and go.
import fields
import extra/data_table { Query, ServerPage }
import server/backend { Staff }
import ../share/looks { Overlap }
import ./answers
import ./grouping { Grouping }
import ./pairs { Pair }
import ./sightings { card_of }
import ./state { AnswerId, SightingNumber, State }
import ./weak_link_search { Match, is_one_whale, is_weak_among }

pub data WeakLink { id: AnswerId, pair: Pair }

// Whether it's a standing "same" whose sightings aren't joined without its author's answers.
pub spec fn is_weak_link(db: State, id: AnswerId) -> Bool {
  db.answers.row(id) is some(it)
    and it.is_standing_match()
    and not are_joined_without(db, it.author_id, it.pair)
}

pub spec fn is_weak_pair(db: State, pair: Pair) -> Bool {
  any id: AnswerId { is_weak_link(db, id) and db.answers.row(id)?.pair == pair }
}

// Whether they'd be one animal if all of this person's answers were withdrawn.
pub spec fn are_joined_without(db: State, user_id: Str, pair: Pair) -> Bool {
  every world: List<u32> {
    if others_matches_true_in(world, db, user_id) { is_one_whale(world, pair) }
  }
}

pub spec fn others_matches_true_in(world: [u32], db: State, user_id: Str) -> Bool {
  every id: AnswerId {
    if db.answers.row(id) is some(it) and it.is_standing_match() and it.author_id != user_id {
      is_one_whale(world, it.pair)
    }
  }
}

pub fn all(db: State) -> List<WeakLink> {
  claim every link in result {
    is_weak_link(db, link.id) and db.answers.row(link.id)?.pair == link.pair
  }

  claim every id: AnswerId {
    if is_weak_link(db, id) {
      any link in result { link.id == id }
    }
  }

  rows = db.answers.all().to_list()
  var matches = List<Match>()
  for at, (id, answer) in rows {
    invariant every it in matches { is_saved(db, it) }
    invariant every (done_id, done) in rows[..at] {
      if done.is_standing_match() {
        matches.has(Match { id: done_id, pair: done.pair, author_id: done.author_id })
      }
    }

    if answer.is_standing_match() {
      matches.push(Match { id, pair: answer.pair, author_id: answer.author_id })
    }
  }

  prove are_all_the_matches(db, matches)
  prove every it in matches { is_weak_among(it, matches) == is_weak_link(db, it.id) } by {
    the_search_finds_weak_links(db, matches, it)
  }

  weak_link_search.weak_links_among(matches).map(it => WeakLink { id: it.id, pair: it.pair })
}

spec fn is_saved(db: State, it: Match) -> Bool {
  db.answers.row(it.id) is some(saved)
    and saved.is_standing_match()
    and saved.pair == it.pair
    and saved.author_id == it.author_id
}

spec fn are_all_the_matches(db: State, matches: [Match]) -> Bool {
  (every it in matches { is_saved(db, it) }) and every id: AnswerId {
    if db.answers.row(id) is some(saved) and saved.is_standing_match() {
      any it in matches { it.id == id }
    }
  }
}

proof fn the_search_finds_weak_links(db: State, matches: [Match], it: Match) {
  require are_all_the_matches(db, matches) and matches.has(it)
  claim is_weak_among(it, matches) == is_weak_link(db, it.id)

  prove every world: List<u32> {
    others_matches_true_in(world, db, it.author_id) == every other in matches {
      other.author_id == it.author_id or is_one_whale(world, other.pair)
    }
  }
}

pub data ListedLink {
  key id: AnswerId,
  first: SightingNumber,
  second: SightingNumber,
  animal: SightingNumber,
  author: Text,
  overlap: Overlap,
  is_one_side: Bool,
}

pub ListedLink is fields.Fields

fn ListedLink.new(db: State, grouping: Grouping, link: WeakLink) -> ListedLink {
  Pair { first, second } = link.pair
  ListedLink {
    id: link.id,
    first,
    second,
    animal: grouping.animal_of(first),
    author: answers.listed(db, link.id).author,
    overlap: db.overlap(link.pair),
    is_one_side: card_of(db, first).side == card_of(db, second).side,
  }
}

// It has one order, so only the query's page is read.
export query list(_: Staff, db: State, query: Query) -> ServerPage<ListedLink> {
  grouping = db.grouping()
  var found = all(db).map(link => ListedLink(db, grouping, link))
  found.sort_by(it => (it.overlap.millionths(), it.first, it.second))
  query.page_of(found)
}
