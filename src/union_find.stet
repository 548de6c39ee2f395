// Sets of sightings that can be joined. Each sighting points to a lower one in its set, apart from
// the lowest, which is the set's root. Stet's graph.UnionFind does the same, but has no claims that
// a proof could build on.

pub spec fn root_in(parents: [u32], sighting: u32) -> u32 {
  decreases sighting
  claim result <= sighting
  claim not (parents.get(result) is some(parent) and parent < result)

  if parents.get(sighting) is some(parent) and parent < sighting {
    root_in(parents, parent)
  } else {
    sighting
  }
}

pub fn root_of(parents: [u32], sighting: u32) -> u32 {
  claim result == root_in(parents, sighting)

  var at = sighting
  while parents.get(at) is some(parent) and parent < at {
    invariant root_in(parents, at) == root_in(parents, sighting)

    at = parent
  }

  at
}

proof fn linking_roots(parents: [u32], high: u32, low: u32, sighting: u32) {
  require low < high < parents.size
    and root_in(parents, high) == high
    and root_in(parents, low) == low
  decreases sighting
  claim root_in(parents.with_item_at(high, low), sighting)
    == if root_in(parents, sighting) == high { low } else { root_in(parents, sighting) }

  if parents.get(sighting) is some(parent) and parent < sighting {
    linking_roots(parents, high, low, parent)
  }
}

pub fn join(edit parents: List<u32>, first: u32, second: u32) {
  require first < parents.size and second < parents.size
  spec a = root_in(old parents, first)
  spec b = root_in(old parents, second)
  claim parents.size == old parents.size
  claim every sighting: u32 {
    root_in(parents, sighting)
      == if root_in(old parents, sighting) == max(a, b) {
        min(a, b)
      } else {
        root_in(old parents, sighting)
      }
  }

  (one, other) = (root_of(parents, first), root_of(parents, second))
  if one == other { return }
  (low, high) = (min(one, other), max(one, other))
  prove every sighting: u32 {
    root_in(parents.with_item_at(high, low), sighting)
      == if root_in(parents, sighting) == high { low } else { root_in(parents, sighting) }
  } by {
    linking_roots(parents, high, low, sighting)
  }

  parents[high] = low
}
