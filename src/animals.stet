// The catalog of animals, and each one's history, which only researchers browse.
import calls { Seen }
import fields
import text_search
import time
import unicode
import extra/data_table { Query, ServerPage }
import server/backend { Staff }
import ../share/whales { AnimalStatus, animal_label }
import ./access
import ./answers { ListedAnswer }
import ./grouping { Grouping }
import ./sightings { Card, all_cards }
import ./state { AnswerId, Nickname, Nicknames, SightingNumber, State }
import ./statuses { Statuses }
import ./queries

pub data Animal {
  key number: SightingNumber,
  // It has several if animals that had been named turned out to be one.
  nicknames: List<Text>,
  sighting_count: Int,
  first_seen: time.Date,
  latest: Card,
  // In the order that it was first seen at each.
  places: List<Text>,
}

pub Animal is fields.Fields

// The status isn't part of the Animal, since a change to it needn't stop a renaming.
pub data ListedAnimal { animal: Animal, status: AnimalStatus }

pub ListedAnimal is fields.Fields

// `cards` are its sightings, from the earliest on.
fn Animal.new(db: State, number: SightingNumber, cards: [Card]) -> Animal {
  Animal {
    number,
    nicknames: nicknames_of(db, cards),
    sighting_count: cards.size,
    first_seen: cards[0].date,
    latest: cards[cards.size - 1],
    places: Set.of(cards.map(card => card.place)).into_list(),
  }
}

fn nicknames_of(db: State, cards: [Card]) -> List<Text> {
  Set.of(cards.flat_map(card => db.nicknames_on(card.number))).into_list().map(it => Text(it))
}

// Returns each animal's sightings, from the earliest on.
fn cards_by_animal(db: State, grouping: Grouping) -> Map<SightingNumber, List<Card>> {
  all_cards(db).sorted_by(card => card.date).group_by(card => grouping.animal_of(card.number))
}

fn cards_of(db: State, grouping: Grouping, animal: SightingNumber) -> List<Card> {
  all_cards(db).filter(it => grouping.animal_of(it.number) == animal).sorted_by(it => it.date)
}

export query list(_: Staff, db: State, query: Query) -> ServerPage<ListedAnimal> {
  (statuses, wanted) = (Statuses(db), queries.filter_values(query, "status"))
  var found = List<Animal>(), words = queries.search_words(query.search)
  for number, cards in cards_by_animal(db, statuses.grouping) {
    if not wanted.is_empty() and not wanted.has(statuses.of(number).name) { continue }
    is_found = words.all(word => {
      text_search.equals_no_case(animal_label(number), word)
        or nicknames_of(db, cards).any(nickname => text_search.contains(nickname, word))
        or cards.any(card => card.is_found_by(word))
    })

    if is_found { found.push(Animal(db, number, cards)) }
  }

  // The list is turned round at the end, so this leaves ties in the order of their numbers.
  order = queries.order(query, "-sighting_count")
  found.sort_by(it => if order.is_descending { -Int(it.number) } else { Int(it.number) })
  match order.field {
    "sighting_count" => found.sort_by(it => it.sighting_count)
    "first_seen" => found.sort_by(it => it.first_seen)
    "last_seen" => found.sort_by(it => it.latest.date)
    else => found.sort_by(it => it.number)
  }

  if order.is_descending { found.reverse() }
  query.page_of(found.map(animal => ListedAnimal { animal, status: statuses.of(animal.number) }))
}

// An answer that tells an animal from the animal `other`.
pub data Difference { other: SightingNumber, answer: ListedAnswer }

pub data History {
  animal: Animal,
  status: AnimalStatus,
  sightings: List<Card>,
  matches: List<ListedAnswer> = [],
  // Those of the matches that are weak links.
  weak_links: List<AnswerId>,
  differences: List<Difference> = [],
}

// Any of its sightings will do for `number`, so a link still works after the catalog regroups.
export query history(staff: Staff, db: State, number: SightingNumber) -> History {
  _ = access.sighting(db, staff, number)
  statuses = Statuses(db)
  grouping = statuses.grouping
  animal = grouping.animal_of(number)
  cards = cards_of(db, grouping, animal)
  links = statuses.weak_links.filter(it => grouping.animal_of(it.pair.first) == animal)
  var found = History {
    animal: Animal(db, animal, cards),
    status: statuses.of(animal),
    sightings: cards,
    weak_links: links.map(it => it.id),
  }

  ids = cards.flat_map(card => db.standing_answers_about(card.number))
  for id in Set.of(ids).into_list().sorted() {
    answer = answers.listed(db, id)
    ends = [grouping.animal_of(answer.first), grouping.animal_of(answer.second)]
    other = if ends[0] == animal { ends[1] } else { ends[0] }
    match answer.verdict {
      :same => found.matches.push(answer)
      :different => found.differences.push(Difference { other, answer })
      :unsure => {}
    }
  }

  found
}

// Gives the animal this one nickname, or none if it's blank. It goes on the sighting that the
// animal is numbered by, so if the animal splits, the number and the nickname stay together.
export mutation rename(staff: Staff, edit db: State, seen: Seen<Animal>, nickname: Nickname) {
  _ = access.sighting(db, staff, seen.value.number)
  grouping = db.grouping()
  number = grouping.animal_of(seen.value.number)
  cards = cards_of(db, grouping, number)
  seen.check_unchanged(Animal(db, number, cards))
  for card in cards { db.nicknames.remove(card.number) }
  if not nickname.is_blank() {
    db.nicknames.put(number, Nicknames { names: [unicode.trim(nickname)] })
  }
}
