// Correcting and removing sightings. An answer is about the side and the markings that its author
// saw, so it's withdrawn if those change.
import calls { Edit, Seen }
import server/backend { Staff, Tx }
import server/private_rows { Private }
import ./access
import ./disputes
import ./sightings { Card, Entry }
import ./state { Description, Sighting, SightingNumber, State }
import ./withdrawals

pub data Editable { entry: Entry, standing_answers: Int }

export query editable(staff: Staff, db: State, number: SightingNumber) -> Editable {
  Editable {
    entry: entry_of(db, staff, number),
    standing_answers: db.standing_answers_about(number).size,
  }
}

fn entry_of(db: State, staff: Staff, number: SightingNumber) -> Entry {
  Description { date, place, side, markings, remarks } =
    access.sighting(db, staff, number).description
  Entry { date, place, side, markings, remarks, field_notes: access.field_notes(db, staff, number) }
}

export mutation correct(
  staff: Staff,
  edit db: State,
  edit tx: Tx,
  number: SightingNumber,
  change: Edit<Entry>,
) -> Entry {
  saved = access.sighting(db, staff, number)
  entry = change.over(entry_of(db, staff, number))
  description = entry.checked(tx.now)
  if description.look(number) != saved.description.look(number) {
    withdraw_answers_about(edit db, tx, number)
  }

  db.sightings.put(number, Sighting { ..saved, description })
  db.field_notes.put(number, Private(access.researchers, entry.field_notes))
  entry_of(db, staff, number)
}

export mutation remove(staff: Staff, edit db: State, edit tx: Tx, seen: Seen<List<Card>>) {
  numbers = seen.value.map(card => card.number)
  seen.check_unchanged(numbers.map(it => Card(it, access.sighting(db, staff, it).description)))
  for number in numbers {
    invariant if (old db).answers_agree() { db.answers_agree() }

    withdraw_answers_about(edit db, tx, number)
    db.sightings.remove(number)
    db.nicknames.remove(number)
    db.field_notes.remove(number)
  }
}

fn withdraw_answers_about(edit db: State, tx: Tx, number: SightingNumber) {
  claim if (old db).answers_agree() { db.answers_agree() }

  for id in db.standing_answers_about(number) {
    withdrawals.mark_withdrawn(edit db, tx, id, :sighting_changed)
  }

  disputes.forget_about(edit db, number)
}
