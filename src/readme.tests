// The example in README.md, step by step.
import test_tabs { css, open_tab }
import server/scenarios
import ./helpers { sign_in_by_form }
import ./scenes { play }

test "a newcomer enters two sightings, matches them and reads the history"
    with scenarios, test_tabs {
  play(() => {
    tab = open_tab("/")
    sign_in_by_form(tab, "admin", "a-password")
    tab.click("Add a sighting")
    for (label, date, place) in [
      ("S-1", "2025-07-01", "Sitka Sound"), ("S-2", "2026-02-10", "Maui"),
    ] {
      tab.type("Date", date)
      tab.type("Place", place)
      tab.click("Hooked dorsal fin")
      tab.click("Rope scars")
      if label == "S-2" { tab.click("White flipper") }
      tab.click("Add sighting")
      expect tab.is_visible("Added {label}.")
    }

    tab.click("Match")
    expect tab.is_visible("Is this the same whale?")
    expect tab.is_visible("Left side, 2 of 3 markings in common, seen 224 days apart")
    tab.click("Same")
    expect tab.is_visible("You're all caught up")

    tab.click("Animals")
    tab.click("W-1")
    expect tab.texts(css(".history strong")) == ["Jul 1, 2025, Sitka Sound", "Feb 10, 2026, Maui"]
    expect tab.texts(css(".animal-status")) == ["Unconfirmed"]
  })
}
