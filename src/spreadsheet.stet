// The whole catalog as a spreadsheet, for a researcher's own analysis.
import csv
import server/backend { Staff }
import server/http { Request }
import server/sheets
import server/verbs { Verbs }
import ../share/whales { animal_label, sighting_label }
import ./access
import ./sightings { all_cards }
import ./state { State, database }
import ./statuses { Statuses }

pub fn add_download(edit router: backend.Router) {
  router.read("GET /catalog.csv", (staff: Staff, request: Request) => {
    database.read(request, db => sheets.download("catalog.csv", sheet_of(db, staff)))
  })
}

// It has a row for each sighting, with each animal's history together.
fn sheet_of(db: State, staff: Staff) -> csv.Writer {
  statuses = Statuses(db)
  grouping = statuses.grouping
  var sheet = csv.Writer.for_people(',')
  sheet.write_row([
    "Animal", "Sighting", "Date", "Place", "Side", "Markings", "Remarks", "Field notes", "Status",
  ])
  for card in all_cards(db).sorted_by(it => (grouping.animal_of(it.number), it.date)) {
    sheet.write_row([
      animal_label(grouping.animal_of(card.number)),
      sighting_label(card.number),
      "{card.date}",
      card.place,
      card.side.label,
      card.markings.map(marking => marking.label).join("; "),
      card.remarks,
      access.field_notes(db, staff, card.number),
      statuses.of(card.number).label,
    ])
  }

  sheet
}
