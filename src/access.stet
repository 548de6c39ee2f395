// Who may do what. An export that takes `Staff` is only for researchers, and any finer test of who
// the user is goes here.
import calls
import server/backend { Staff }
import server/private_rows
import ../share/whales { sighting_label }
import ./state { Sighting, SightingNumber, State }

// The owner of all field notes.
pub const researchers = "researchers"

pub fn sighting(db: State, _researcher: Staff, number: SightingNumber) -> Sighting {
  db.sightings.get(number)
    else fail calls.not_found("{sighting_label(number)} isn't in the catalog.")
}

// Only an export for researchers is given a Staff to pass here.
pub fn field_notes(db: State, _researcher: Staff, number: SightingNumber) -> Text {
  stored = db.field_notes.get(number) else return ""
  copy (stored.read(private_rows.read_as(researchers)) else panic("researchers own all notes"))
}
