import calls { Seen }
import test_tabs { BrowserTab, css }
import server/scenarios
import ./helpers {
  column, give_nickname, joined, remove_sightings, say, sketched, withdraw_answers,
}
import ./scenes { play_with_crowd, play_with_history, play_with_look_alikes }

with scenarios, test_tabs

test "the catalog lists each animal, with the most often seen first" {
  play_with_history(rae => {
    tab = rae.open_tab("/animals")
    expect column(tab, 1) == ["W-2", "W-1", "W-4"] and column(tab, 2) == ["3", "1", "1"]
    expect tab.texts(css("tbody tr:first-child > *"))[2..]
      == ["Jul 4, 2021", "Feb 1, 2026", "Icy Strait · Maui", "Unconfirmed"]
    expect sketched(tab, "tbody tr:first-child") == [:knuckles, :diatoms]
    tab.visit("/animals?sort=last_seen")
    expect column(tab, 1) == ["W-1", "W-4", "W-2"]
    tab.visit("/animals?sort=-first_seen")
    expect column(tab, 1) == ["W-4", "W-1", "W-2"]
    tab.visit("/animals?search={each("s-5", "w-2", "icy+diatom")}")
    expect column(tab, 1) == ["W-2"]
  })
}

test "a search for an animal's label doesn't find longer numbers" {
  play_with_crowd(rae => {
    expect column(rae.open_tab("/animals?search=W-2"), 1) == ["W-2"]
  })
}

test "an animal's history is in order of time, with the answers that it rests on" {
  play_with_history(rae => {
    tab = rae.open_tab("/animals/5")
    expect tab.texts(css("h1")) == ["W-2"]
    expect tab.texts(css(".stats dd")) == ["3", "2", "Jul 4, 2021", "Feb 1, 2026"]
    expect tab.texts(css(".history strong"))
      == ["Jul 4, 2021, Icy Strait", "Mar 9, 2024, Maui", "Feb 1, 2026, Maui"]
    expect tab.texts(css(".matches li p")) == ["S-2 and S-3 Weak link", "S-3 and S-5 Weak link"]
    expect tab.texts(css(".differences li p")) == ["W-1, by S-1 and S-5"]
    expect tab.texts(css(".diagram text")) == ["S-3", "2021", "S-5", "2024", "S-2", "2026"]
    expect tab.attribute(css(`path[aria-label="S-2 and S-3"]`), "d") == "M28 70A56 35 0 0 1 140 70"
  })
}

test "withdrawing a match regroups the history that's on the screen" {
  play_with_history(rae => {
    tab = rae.open_tab("/animals/5")
    tab.click("Withdraw ann's answer for S-2 and S-3")
    tab.click("Withdraw")
    expect tab.texts(css("h1")) == ["W-3"] and tab.count(css(".history li")) == 2
    tab.visit("/animals/2")
    expect tab.is_visible("This sighting hasn't been matched with another.")
    expect tab.is_visible("No other animal yet.")
    tab.visit("/animals/9")
    expect tab.is_visible("S-9 isn't in the catalog.")
  })
}

fn name_by_form(tab: BrowserTab, button: Str, nickname: Str) {
  tab.click(button)
  tab.type("Nickname", nickname)
  tab.click("Save")
}

test "nicknames follow their sightings as animals join and split" {
  play_with_history(rae => {
    tab = rae.open_tab("/animals/4")
    name_by_form(tab, "Give it a nickname", " Domino ")
    tab.visit("/animals/5")
    name_by_form(tab, "Give it a nickname", "Salt")
    say(rae, 4, 5, :same, cards_from: rae)
    tab.reload()
    expect tab.texts(css("h1")) == ["W-2 Domino / Salt"]
    name_by_form(tab, "Rename", "Pepper")
    expect tab.texts(css("h1")) == ["W-2 Pepper"]

    withdraw_answers(rae, [5])
    tab.visit("/animals")
    expect column(tab, 1) == ["W-2 Pepper", "W-1", "W-4"]
    tab.visit("/animals?search=pep")
    tab.click("W-2 Pepper")
    name_by_form(tab, "Rename", "")
    expect tab.texts(css("h1")) == ["W-2"]
  })
}

test "a nickname doesn't replace one that was given meanwhile" {
  play_with_history(rae => {
    seen = Seen.of(rae.send(Server.animals.history(2)).animal)
    rae.send(Server.animals.rename(seen, "Salt"))
    expect rae.send(Server.animals.rename(seen, "Pepper")) fails e and e.code == "changed_elsewhere"
  })
}

test "a removed sighting's nickname passes to the lowest that's left of its animal" {
  play_with_look_alikes(4, rae => {
    bo = joined("bo")
    give_nickname(rae, 1, "Salt")
    give_nickname(rae, 3, "Pepper")
    for other in u32(2)..=4 { say(bo, 1, other, :same) }
    remove_sightings(rae, [1, 2])
    tab = rae.open_tab("/animals")
    expect column(tab, 1) == ["W-3 Pepper / Salt", "W-4"]

    remove_sightings(rae, [3])
    tab.reload()
    expect column(tab, 1) == ["W-4"]
  })
}

test "nicknames that have been passed on are passed on again, and go at a renaming" {
  play_with_look_alikes(4, rae => {
    for (number, nickname) in [(u32(1), "Salt"), (2, "Pepper"), (4, "Salt")] {
      give_nickname(rae, number, nickname)
    }

    for number in u32(1)..=3 { say(rae, number, number + 1, :same) }
    for number in u32(1)..=2 { remove_sightings(rae, [number]) }
    tab = rae.open_tab("/animals?search=pepper")
    tab.click("W-3 Pepper / Salt")
    name_by_form(tab, "Rename", "Domino")
    expect tab.texts(css("h1")) == ["W-3 Domino"]
  })
}
