// How far each animal can be trusted.
import ../share/whales { AnimalStatus }
import ./disputes { is_disputed }
import ./grouping { Grouping }
import ./state { SightingNumber, State }
import ./weak_links { WeakLink }

pub type Statuses {
  pub readonly grouping: Grouping,
  pub readonly weak_links: List<WeakLink>,

  // These are sets of animals.
  resighted: Set<SightingNumber>,
  disputed: Set<SightingNumber>,
  unconfirmed: Set<SightingNumber>,
}

pub fn Statuses.new(db: State) -> Statuses {
  (grouping, links) = (db.grouping(), weak_links.all(db))
  matches = grouping.judgments.filter(it => it.is_same)
  resighted = Set.of(matches.map(it => grouping.animal_of(it.first)))
  disputed = Set.of(
    disputes.disputed_pairs(db, grouping).into_list().map(it => grouping.animal_of(it.first))
  )
  unconfirmed = Set.of(links.map(it => grouping.animal_of(it.pair.first)))
  Statuses { grouping, weak_links: links, resighted, disputed, unconfirmed }
}

// The status of this sighting's animal.
pub fn Statuses.of(self, sighting: SightingNumber) -> AnimalStatus {
  animal = @grouping.animal_of(sighting)
  if not @resighted.has(animal) { return :seen_once }
  if @disputed.has(animal) { return :disputed }
  if @unconfirmed.has(animal) { :unconfirmed } else { :confirmed }
}
