import server/scenarios
import ./helpers { correct_to, entry, joined }
import ./scenes { play_with, play_with_history }
import ./sightings { Entry }

data Line { animal: Text, sighting: Text, date: Text, place: Text, markings: Text, notes: Text }

Line is csv.Csv {
  animal as "Animal"
  sighting as "Sighting"
  date as "Date"
  place as "Place"
  markings as "Markings"
  notes as "Field notes"
}

test "the spreadsheet has each animal's sightings in order, and is only for researchers"
    with scenarios {
  play_with_history(rae => {
    correct_to(rae, 3, Entry { ..entry([:knuckles], date: "2021-07-04"), field_notes: "Photo 7" })
    lines = csv.decode<Line>(rae.get("/catalog.csv").body, ',')
    expect lines.map(it => "{it.animal} {it.sighting}")
      == ["W-1 S-1", "W-2 S-3", "W-2 S-5", "W-2 S-2", "W-4 S-4"]
    expect lines.map(it => it.notes) == ["", "Photo 7", "", "", ""]
    expect lines[3].date == "2026-02-01"
    expect lines[3].markings == "Knuckles on tail stock; Yellow diatom film"
    expect joined("bo").get("/catalog.csv").status() == 403
  })
}

test "a cell that could be taken for a formula begins with an apostrophe" with scenarios {
  play_with([Entry { ..entry([:knuckles], place: "=1+1"), field_notes: "-57.05, 135.3" }], rae => {
    lines = csv.decode<Line>(rae.get("/catalog.csv").body, ',')
    expect lines.map(it => (it.place, it.notes)) == [("'=1+1", "'-57.05, 135.3")]
  })
}
