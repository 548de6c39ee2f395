// Using "Same whale" on an encounter's sightings, as each person sees it on the page.
import test_tabs { BrowserTab, css }
import server/scenarios { TestClient, becomes_true, wait }
import ./helpers {
  animal_count, column, correct_to, entry, four_markings, give_nickname, invited, is_caught_up,
  joined, same_whale_call, saved_answers, say, shown_pair, status_of,
}
import ./scenes { play_with, play_with_look_alikes }
import ./sightings { Entry }

with scenarios, test_tabs

const accept = "Make them one animal"
const look_again = "One of these sightings has just been corrected or removed. Please look again."

// Ticks the rows in this order, and opens the dialog.
fn open_dialog(researcher: TestClient, numbers: [Int]) -> BrowserTab {
  tab = researcher.open_tab("/sightings")
  for number in numbers { tab.click("Select {number}") }
  tab.click("Same whale")
  tab
}

fn use_same_whale(researcher: TestClient, numbers: [Int]) -> BrowserTab {
  tab = open_dialog(researcher, numbers)
  tab.click(accept)
  tab
}

fn listed(tab: BrowserTab) -> List<Text> { tab.texts(css("dialog li strong")) }
fn history(tab: BrowserTab) -> List<Text> { tab.texts(css(".history a")) }

test "a whale's three sides become one animal, which another researcher confirms" {
  sides = [
    entry(four_markings),
    entry(four_markings, side: :right),
    entry([:dark_spots], side: :flukes),
  ]
  play_with(sides, rae => {
    ann = joined("ann")
    tab = open_dialog(rae, [1, 2, 3])
    expect listed(tab) == ["S-1 · Left side", "S-2 · Right side", "S-3 · Flukes"]
    tab.click(accept)
    expect tab.address() == "/animals/1" and tab.is_visible("2 matches were saved.")
    expect saved_answers(rae) == ["1 same 2 (Admin)", "1 same 3 (Admin)"]
    expect tab.texts(css(".animal-status")) == ["Unconfirmed"]
    expect tab.texts(css(".matches li p")) == ["S-1 and S-2 Weak link", "S-1 and S-3 Weak link"]
    expect is_caught_up(ann)

    (sam, _) = invited("sam", :researcher)
    for other in [2, 3] { sam.open_tab("/compare/1/{other}").click("Confirm") }
    expect status_of(rae, 1) == :confirmed
  })
}

test "they go in number order however they were ticked, and one that's joined needs no match" {
  play_with_look_alikes(3, rae => {
    ann = joined("ann")
    say(ann, 2, 3, :same)
    tab = use_same_whale(rae, [3, 2, 1])
    expect tab.is_visible("1 match was saved.") and history(tab) == ["S-1", "S-2", "S-3"]
    expect saved_answers(rae) == ["2 same 3 (ann)", "1 same 2 (Admin)"]
  })
}

test "the animal has all of its nicknames, and splits again when one match is withdrawn" {
  play_with_look_alikes(4, rae => {
    ann = joined("ann")
    say(ann, 1, 4, :same)
    give_nickname(rae, 1, "Salt")
    give_nickname(rae, 3, "Pepper")
    tab = use_same_whale(rae, [2, 3, 4])
    expect saved_answers(rae)[1..] == ["2 same 3 (Admin)", "2 same 4 (Admin)"]
    expect tab.address() == "/animals/1" and history(tab) == ["S-1", "S-2", "S-3", "S-4"]
    expect tab.texts(css("h1")) == ["W-1 Salt / Pepper"]

    tab.click("Withdraw Admin's answer for S-2 and S-4")
    tab.click("Withdraw")
    expect tab.texts(css("h1")) == ["W-1 Salt"] and history(tab) == ["S-1", "S-4"]
    tab.visit("/animals/2")
    expect tab.texts(css("h1")) == ["W-2 Pepper"] and history(tab) == ["S-2", "S-3"]
  })
}

test "her matches count in the totals, and are checked like any others" {
  play_with_look_alikes(3, rae => {
    ann = joined("ann")
    tab = use_same_whale(rae, [1, 2, 3])
    tab.click("Home")
    expect tab.texts(css(".stats dd")) == ["3", "1", "1", "2"]
    expect tab.texts(css(".legend strong")) == ["2", "1", "0"]

    check = ann.open_tab("/match")
    expect shown_pair(check) is ["S-1", "S-2" | "S-3"]
    check.click("Different")
    expect check.is_visible("Your answer wasn't saved")
    expect check.texts(css(".chain .muted")) == ["Admin, now"]
    expect status_of(rae, 1) == :disputed
  })
}

test "she's told if they're already one animal" {
  play_with_look_alikes(2, rae => {
    ann = joined("ann")
    say(ann, 1, 2, :same)
    tab = use_same_whale(rae, [1, 2])
    expect tab.is_visible("These are already one animal, W-1, so nothing was saved.")
    expect tab.address() == "/sightings" and tab.count(css("dialog[open]")) == 0
    tab.click("Answers")
    expect column(tab, 2) == ["S-1 and S-2"] and status_of(rae, 1) == :unconfirmed
  })
}

// The table behind the dialog may or may not have had the change by the time she accepts.
test "if one is corrected while the dialog is open, she's asked to look again" {
  pause = each(0s, 5s)
  play_with_look_alikes(3, rae => {
    (sam, _) = invited("sam", :researcher)
    tab = open_dialog(rae, [1, 2, 3])
    correct_to(sam, 3, entry([:knuckles, :diatoms]))
    wait(pause)
    tab.click(accept)
    expect tab.is_visible(look_again) and tab.count(css("dialog[open]")) == 0
    expect saved_answers(sam).is_empty() and animal_count(sam) == 3

    wait(5s)
    tab.click("Same whale")
    tab.click(accept)
    expect tab.is_visible("2 matches were saved.")
  })
}

test "so she is if one is removed, even if that leaves just one selected" {
  (pause, ticked) = (each(0s, 5s), each([1, 2, 3][..], [2, 3][..]))
  play_with_look_alikes(3, rae => {
    removing = invited("sam", :researcher).0.open_tab("/sightings/3")
    tab = open_dialog(rae, ticked)
    removing.click("Remove")
    removing.click("Remove for good")
    wait(pause)
    expect listed(tab).size == ticked.size
    tab.click(accept)
    expect tab.is_visible(look_again)
    expect saved_answers(rae).is_empty() and animal_count(rae) == 2
  })
}

test "a correction of the field notes alone doesn't stop it" {
  (pause, right_side) = (each(0s, 5s), entry([:knuckles], side: :right))
  play_with([entry([:knuckles]), right_side], rae => {
    (sam, _) = invited("sam", :researcher)
    tab = open_dialog(rae, [1, 2])
    correct_to(sam, 2, Entry { ..right_side, field_notes: "Photo 7" })
    wait(pause)
    tab.click(accept)
    expect tab.is_visible("1 match was saved.") and saved_answers(rae) == ["1 same 2 (Admin)"]
  })
}

test "it takes two rows, she can cancel it, and a volunteer's request is refused" {
  play_with_look_alikes(2, rae => {
    ann = joined("ann")
    tab = rae.open_tab("/sightings")
    tab.click("Select 1")
    expect tab.is_visible("Remove 1 sighting") and tab.count("Same whale") == 0
    tab.click("Select 2")
    tab.click("Same whale")
    tab.click("Cancel")
    expect tab.count(css("dialog[open]")) == 0 and saved_answers(rae).is_empty()
    expect ann.send(same_whale_call(rae, [1, 2])) fails e and e.kind is :forbidden
    expect animal_count(rae) == 2
  })
}

test "if two were told apart, she's shown that answer, and can go on to withdraw it" {
  play_with_look_alikes(3, rae => {
    ann = joined("ann")
    say(ann, 2, 3, :different)
    tab = use_same_whale(rae, [1, 2, 3])
    expect tab.is_visible("No match was saved") and animal_count(rae) == 3
    expect tab.is_visible("By the answers so far, S-2 and S-3 are different whales.")
    expect tab.texts(css(".chain .muted")) == ["ann, now"]
    tab.click("Review S-2 and S-3")
    tab.click("Withdraw ann's answer for S-2 and S-3")
    tab.click("Withdraw")
    expect use_same_whale(rae, [1, 2, 3]).is_visible("2 matches were saved.")
  })
}

test "if she's barred, the dialog says from which pair" {
  play_with_look_alikes(3, rae => {
    say(rae, 1, 3, :unsure)
    expect use_same_whale(rae, [1, 2, 3])
      .has_text(css("dialog[open]"), "You've already answered “Unsure” for S-1 and S-3.")
    expect animal_count(rae) == 3
  })
}

test "if the reply is lost, she's still told how many were saved" {
  play_with_look_alikes(3, rae => {
    tab = open_dialog(rae, [1, 2, 3])
    tab.set_network(:lost_reply(1))
    tab.click(accept)
    expect becomes_true(30s, () => tab.is_visible("2 matches were saved."))
    expect saved_answers(rae).size == 2
  })
}
