// All that a researcher is shown of one sighting.
import server/backend { Staff }
import ./access
import ./account
import ./sightings { Card }
import ./state { SightingNumber, State }

pub data Details { card: Card, animal: SightingNumber, field_notes: Text, entered_by: Text }

export query of(staff: Staff, db: State, number: SightingNumber) -> Details {
  sighting = access.sighting(db, staff, number)
  Details {
    card: Card(number, sighting.description),
    animal: db.grouping().animal_of(number),
    field_notes: access.field_notes(db, staff, number),
    entered_by: account.name_of(db, sighting.entered_by),
  }
}
