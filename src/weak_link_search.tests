import ./grouping { Grouping }
import ./helpers { pair, same }

fn by(author_id: Str, first: u32, second: u32) -> Match {
  Match { id: 0, pair: pair(first, second), author_id }
}

test "a match needs other people's matches to join its sightings, by any chain" {
  (ann, bo) = (by("ann", 1, 2), by("bo", 2, 3))
  expect weak_links_among([]).is_empty()
  expect weak_links_among([ann, bo]) == [ann, bo]
  expect weak_links_among([ann, by("bo", 1, 2)]).is_empty()
  expect weak_links_among([ann, bo, by("cy", 1, 3)]).is_empty()
  expect weak_links_among([ann, bo, by("ann", 1, 3)]) == [ann, by("ann", 1, 3)]
}

type Person = ann | bo | cy | di | ed | flo | gus
type Number = u32 where it < 9

test "it finds what grouping the catalog without each author would" (
  given: List<(Person, Number, Number)>,
) {
  matches = given.filter(it => it.1 != it.2).map(it => by(it.0.name, it.1, it.2))
  found = weak_links_among(matches)
  expected = matches.filter(it => {
    others = matches.filter(other => other.author_id != it.author_id)
    Grouping(others.map(other => same(other.pair.first, other.pair.second)))
        .known_same(it.pair.first, it.pair.second)
      is none
  })

  expect found.size == expected.size and expected.all(it => found.has(it))
}
