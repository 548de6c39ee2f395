// How far the catalog has got.
import server/backend { User }
import ./pair_counts
import ./pairs { Pair }
import ./sightings { all_looks }
import ./state { State }
import ./weak_links

// Each similar pair has been answered, or follows from other answers, or is still open.
pub data Totals {
  sightings: Int,
  animals: Int,
  resighted_animals: Int,
  weak_links: Int,
  answered_pairs: Int,
  skipped_pairs: Int,
  open_pairs: Int,
}

export query totals(_: User, db: State) -> Totals {
  (looks, grouping) = (all_looks(db), db.grouping())
  var sizes = Map<u32, Int>()
  for look in looks { sizes.increment(grouping.animal_of(look.sighting)) }

  judged = Set.of(grouping.judgments.filter_map(it => Pair.between(it.first, it.second)))
  answered_pairs = judged.count(pair => db.is_similar_pair(pair))
  counts = pair_counts.count_pairs(looks, grouping)
  Totals {
    sightings: looks.size,
    animals: sizes.size,
    resighted_animals: sizes.count((_, size) => size > 1),
    weak_links: weak_links.all(db).size,
    answered_pairs,
    skipped_pairs: counts.similar - answered_pairs - counts.open,
    open_pairs: counts.open,
  }
}
