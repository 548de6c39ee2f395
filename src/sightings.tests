import test_tabs { css }
import server/scenarios { TestClient, anonymous, kill, start }
import ./helpers { add_sightings, column, entry, joined, signed_in, sketched }
import ./scenes { play, play_with, play_with_crowd }

with scenarios

fn refusal(researcher: TestClient, typed: Entry) -> Text? {
  _ = researcher.send(Server.sightings.add(typed)) catch e { return copy e.message }
  none
}

test "a sighting is added once, even if it's sent again after a restart" {
  play(() => {
    rae = signed_in("admin")
    same_call = rae.with_header("idempotency-key", "k1")
    expect same_call.send(Server.sightings.add(entry([:knuckles]))) == 1
    kill()
    start([])
    expect same_call.send(Server.sightings.add(entry([:knuckles]))) == 1
    expect rae.send(Server.sightings.add(entry([:knuckles]))) == 2
  })
}

test "only a researcher enters or lists sightings" {
  play(() => {
    ann = joined("ann")
    expect ann.send(Server.sightings.add(entry([:knuckles]))) fails e and e.kind is :forbidden
    expect ann.send(Server.sightings.list(Query {})) fails e and e.kind is :forbidden
    expect anonymous().send(Server.sightings.list(Query {})) fails e and e.kind is :signed_out
  })
}

test "a mistake in a sighting is explained" {
  play(() => {
    rae = signed_in("admin")
    expect refusal(rae, entry([])) == "Tick at least one marking."
    expect refusal(rae, entry([:dark_spots])) == "“Dark spots” can't be seen on that side."
    expect refusal(rae, entry([:knuckles], date: "2027-03-02")) == "That day hasn't come yet."
    expect refusal(rae, entry([:knuckles], date: "0027-03-01")) == "Check the year."
    expect refusal(rae, entry([:knuckles], date: "1899-12-31")) == "Check the year."
    expect refusal(rae, entry([:knuckles], date: "1900-01-01")) is none
    expect refusal(rae, entry([:knuckles], date: "2027-03-01")) is none
  })
}

test "the table lists the newest sighting first, and can be sorted, searched and filtered"
    with test_tabs {
  play(() => {
    rae = signed_in("admin")
    tab = rae.open_tab("/sightings")
    expect tab.is_visible("No sightings have been entered yet.")
    add_sightings(rae, [
      entry([:rake_marks, :knuckles, :knuckles], date: "2026-05-02", place: " Maui "),
      entry([:dark_spots], date: "2025-08-09", side: :flukes),
      entry([:knuckles], date: "2026-01-20", place: "Icy Strait"),
    ])

    tab.reload()
    expect column(tab, 2) == ["S-3", "S-2", "S-1"]
    expect column(tab, 3) == ["Jan 20, 2026", "Aug 9, 2025", "May 2, 2026"]
    expect column(tab, 5) == ["Left side", "Flukes", "Left side"]
    expect column(tab, 6)[2] == "Knuckles on tail stock, Orca rake marks"
    tab.visit("/sightings?sort=date")
    expect column(tab, 2) == ["S-2", "S-3", "S-1"]
    tab.visit("/sightings?sort=place")
    expect column(tab, 4) == ["Icy Strait", "Maui", "Sitka Sound"]
    tab.visit("/sightings?search=knuckles+2026-05")
    expect column(tab, 2) == ["S-1"]
    tab.visit("/sightings?filter=side:flukes")
    expect column(tab, 2) == ["S-2"]
  })
}

test "a search for a sighting's label doesn't find longer numbers" with test_tabs {
  play_with_crowd(rae => {
    expect column(rae.open_tab("/sightings?search=s-1"), 2) == ["S-1"]
  })
}

test "the longest remarks find their sighting if they're pasted into a search" {
  play(() => {
    rae = signed_in("admin")
    remarks = Text(List.filled_by(200, i => "scar{i}").join(each(" ", "鯨")).first_chars(1_000))
    add_sightings(rae, [entry([:knuckles]), Entry { ..entry([:knuckles]), remarks }])
    query = Query { search: remarks, filter: "side:right,side:flukes,side:left" }
    expect rae.send(Server.sightings.list(query)).rows.map(it => it.number) == [2]
  })
}

test "a researcher enters a sighting, and its sketch follows the checklist" with test_tabs {
  play(() => {
    tab = signed_in("admin").open_tab("/sightings")
    tab.click("Add a sighting")
    tab.type("Date", "2026-06-14")
    tab.type("Place", "Icy Strait")
    tab.click("Rope scars")
    tab.click("White flipper")
    expect sketched(tab, "form") == [:white_flipper, :rope_scars]
    expect tab.count(css(".sketch > .mirrored")) == 0
    tab.type("Side seen", "right")
    expect tab.count(css(".sketch > .mirrored")) == 1 and tab.is_checked("Rope scars")

    // The flukes have another checklist, so those ticks go.
    tab.type("Side seen", "flukes")
    tab.click("Add sighting")
    expect tab.is_visible("Tick at least one marking.") and tab.value("Place") == "Icy Strait"
    tab.click("Dark spots")
    tab.click("Add sighting")
    expect tab.is_visible("Added S-1.") and tab.value("Place") == ""

    tab.type("Place", "icy")
    tab.click(css("[role=option]", text: "Icy Strait"))
    expect tab.value("Place") == "Icy Strait"
    tab.click("Back to the sightings")
    expect tab.texts(css("tbody tr > *"))[1..]
      == ["S-1", "Jun 14, 2026", "Icy Strait", "Flukes", "Dark spots"]
    expect sketched(tab, "tbody") == [:dark_spots]
  })
}

test "the form offers each place once, in alphabetical order whatever its case" with test_tabs {
  places: List<Place> = ["Sitka", " maui ", "Sitka", "Icy Strait"]
  play_with(places.map(it => entry([:knuckles], place: it)), rae => {
    expect rae.send(Server.sightings.places()) == ["Icy Strait", "maui", "Sitka"]
    tab = rae.open_tab("/sightings/new")
    tab.type("Place", "i")
    expect tab.texts(css("[role=option]")) == ["Icy Strait", "maui", "Sitka"]
  })
}

test "a half-entered sighting of the right side is still that after a reload" with test_tabs {
  play(() => {
    tab = signed_in("admin").open_tab("/sightings/new")
    tab.type("Place", "Icy Strait")
    tab.type("Side seen", "right")
    tab.click("Rope scars")
    tab.reload()
    expect (tab.value("Place"), tab.value("Side seen"), tab.is_checked("Rope scars"))
      == ("Icy Strait", "right", true)
  })
}

test "a volunteer is turned away from every screen that's for researchers" with test_tabs {
  play(() => {
    tab = joined("ann").open_tab("/")
    expect tab.texts(css("nav a")) == ["Home", "Match", "Your answers"]
    for path in [
      "sightings", "sightings/new", "sightings/1", "animals", "animals/1", "compare/1/2",
    ] {
      tab.visit("/{path}")
      expect tab.is_visible("Go to the home page")
    }
  })
}
