// Entering and listing sightings, which only researchers do.
import calls
import fields
import text_search
import time
import unicode
import extra/data_table { Query, ServerPage }
import server/backend { Staff, Tx }
import server/private_rows { Private }
import ../share/looks { Look }
import ../share/whales { Marking, Side, sighting_label }
import ./access
import ./state { Description, Place, Remarks, SightingNumber, State, has_begun }
import ./queries

// A sighting as a researcher types it.
pub data Entry {
  date: time.Date,
  place: Place,
  side: Side = :left,
  markings: List<Marking> = [],
  remarks: Remarks = "",
  field_notes: Remarks = "",
}

// A sighting as anyone may be shown it.
pub data Card {
  key number: SightingNumber,
  date: time.Date,
  place: Text,
  side: Side,
  markings: List<Marking>,
  remarks: Text,
}

pub Card is fields.Fields

pub fn Card.new(number: SightingNumber, description: Description) -> Card {
  Description { date, place, side, markings, remarks } = description
  Card { number, date, place, side, markings, remarks }
}

pub fn all_cards(db: State) -> List<Card> {
  db.sightings.all().map(row => Card(row.key(), row.value().description))
}

// Whether the card shows this sighting just as the catalog has it.
pub spec fn Card.shows(self, db: State, number: SightingNumber) -> Bool {
  @number == number
    and db.sightings.row(number)?.description is some(it)
    and (@date, @place, @side, @markings, @remarks)
      == (it.date, it.place, it.side, it.markings, it.remarks)
}

pub fn card_of(db: State, number: SightingNumber) -> Card {
  claim result.shows(db, number)

  Card(number, (db.sightings.get(number) else panic("that sighting isn't there")).description)
}

pub fn all_looks(db: State) -> List<Look> {
  // It has every sighting in the catalog, and nothing else.
  claim every look in result {
    db.sightings.row(look.sighting)?.description.look(look.sighting) == look
  }

  claim every number: SightingNumber {
    if db.sightings.row(number) is some(it) { result.has(it.description.look(number)) }
  }

  db.sightings.all().map(row => row.value().description.look(row.key()))
}

// An earlier year is surely a slip, such as 0027 for 2027.
const first_year = 1900

pub fn Entry.checked(self, now: Moment) -> Description {
  if not has_begun(@date, now) {
    fail calls.invalid("That day hasn't come yet.", field: "date")
  }

  if @date.year < first_year { fail calls.invalid("Check the year.", field: "date") }
  if @markings.first_where(marking => not marking.shows_on(@side)) is some(stray) {
    fail calls.invalid("“{stray.label}” can't be seen on that side.", field: "markings")
  }

  markings = Marking.all.filter(marking => @markings.has(marking))
  if markings.is_empty() {
    fail calls.invalid("Tick at least one marking.", field: "markings")
  }

  place = Place.of(unicode.trim(@place)) else fail calls.invalid("Enter a place.", field: "place")
  Description { date: @date, place, side: @side, markings, remarks: @remarks }
}

export mutation add(staff: Staff, edit db: State, edit tx: Tx, entry: Entry) -> SightingNumber {
  enter(staff, edit db, tx.now, entry)
}

pub fn enter(staff: Staff, edit db: State, now: Moment, entry: Entry) -> SightingNumber {
  description = entry.checked(now)
  db.last_sighting += 1
  number = db.last_sighting
  db.sightings.insert(number, state.Sighting { description, entered_by: staff.id })
  db.field_notes.put(number, Private(access.researchers, entry.field_notes))
  number
}

export query places(_: Staff, db: State) -> List<Text> {
  Set.of(all_cards(db).map(card => card.place)).into_list().sorted_by(it => text_search.fold(it))
}

// A sighting's label has to be typed in full, so that S-1 doesn't also find S-10.
pub fn Card.is_found_by(self, word: Str) -> Bool {
  text_search.equals_no_case(sighting_label(@number), word)
    or text_search.contains("{@date} {@place} {@remarks}", word)
    or @markings.any(marking => text_search.contains(marking.label, word))
}

export query list(_: Staff, db: State, query: Query) -> ServerPage<Card> {
  (words, sides) = (queries.search_words(query.search), queries.filter_values(query, "side"))
  var found = all_cards(db)
  found.retain(card => sides.is_empty() or sides.has(card.side.name))
  found.retain(card => words.all(word => card.is_found_by(word)))
  order = queries.order(query, "-sighting")
  match order.field {
    "date" => found.sort_by(card => card.date)
    "place" => found.sort_by(card => text_search.fold(card.place))
    "side" => found.sort_by(card => Int(card.side))
    else => {}
  }

  if order.is_descending { found.reverse() }
  query.page_of(found)
}
