import test_tabs { css }
import server/scenarios { wait }
import ../share/whales { Side }
import ./helpers { column, entry, joined, say, shown_pair }
import ./scenes { play_with, play_with_crowd, play_with_history, play_with_look_alikes }

with scenarios, test_tabs

test "a sighting's look-alikes say what's known of each, and lead to the answers that show it" {
  play_with_history(rae => {
    tab = rae.open_tab("/sightings/3")
    expect tab.is_visible("3 similar sightings")
    expect tab.texts(css(".look-alikes strong")) == ["S-1", "S-5", "S-2"]
    expect tab.texts(css(".look-alikes small")) == ["100% alike", "100% alike", "50% alike"]
    expect tab.texts(css(".look-alikes .badge")) == ["Different", "Same", "Same"]

    tab.click(css(".look-alikes li:first-child a"))
    expect tab.is_visible("S-1 and S-3 are different whales")
    expect tab.texts(css(".chain strong")) == ["S-1", "S-5", "S-3"]
    tab.click("Withdraw ann's answer for S-1 and S-5")
    tab.click("Withdraw")
    expect tab.is_visible("Is this the same whale?")
    tab.visit("/sightings/3")
    expect tab.texts(css(".look-alikes .badge")) == ["Open", "Same", "Same"]
  })
}

test "a researcher joins a whale's flukes to its flank" {
  play_with_history(rae => {
    tab = rae.open_tab("/sightings/4")
    tab.type("Compare with any sighting", "maui")
    expect tab.texts(css("[role=option]"))
      == ["S-5, Mar 9, 2024, Maui, Left side", "S-2, Feb 1, 2026, Maui, Left side"]
    tab.click(css("[role=option]", text: "S-5, Mar 9, 2024, Maui, Left side"))
    expect tab.is_visible("Different sides, seen 117 days apart")
    tab.click("Same")
    expect tab.is_visible("S-4 and S-5 are the same whale")
    tab.visit("/compare/4/1")
    expect tab.is_visible("S-1 and S-4 are different whales")
  })
}

test "a researcher's answer is refused as a volunteer's is" {
  play_with_look_alikes(2, rae => {
    tab = rae.open_tab("/compare/1/2")
    say(joined("ann"), 1, 2, :same)
    wait(2s)
    tab.click("Different")
    expect tab.is_visible(
      "You answered “Different”, but this answer says that S-1 and S-2 are the same whale."
    )
    tab.click("Continue")
    expect tab.is_visible("How we know")
  })
}

test "a researcher who was unsure isn't asked again" {
  play_with_look_alikes(2, rae => {
    tab = rae.open_tab("/compare/1/2")
    tab.click("Unsure")
    expect tab.is_visible("This pair is still open") and shown_pair(tab) == ["S-1", "S-2"]
  })
}

test "of many similar sightings, only the 24 that are most alike are listed" {
  play_with_crowd(rae => {
    tab = rae.open_tab("/sightings/1")
    expect tab.is_visible("25 similar sightings")
    expect tab.is_visible("These are the 24 that are most alike.")
    expect tab.texts(css(".look-alikes strong")) == List.filled_by(24, i => "S-{i + 3}")
    expect tab.texts(css(".look-alikes small")) == List.filled(24, "100% alike")
    tab.visit("/sightings/2")
    expect tab.texts(css(".look-alikes small")) == List.filled(24, "66% alike")
  })
}

test "a question, the look-alikes and the weak links count the same markings in common" {
  checklist = Side.left.checklist()
  play_with([entry(checklist[..5]), entry(checklist[1..7])], rae => {
    tab = joined("ann").open_tab("/match")
    expect tab.is_visible("Left side, 4 of 7 markings in common, seen on the same day")
    details = rae.open_tab("/sightings/1")
    expect details.texts(css(".look-alikes strong")) == ["S-2"]
    expect details.texts(css(".look-alikes small")) == ["57% alike"]
    tab.click("Same")
    expect column(rae.open_tab("/weak-links"), 4) == ["4 of 7"]
  })
}
