// From a weak link to a confirmed animal, as each person sees it on the page.
import test_tabs { css }
import extra/data_table { Query }
import server/scenarios { TestClient, kill, start, wait }
import ./animals
import ./helpers {
  column, entry, four_markings, is_caught_up, joined, last_column, next_pair, saved_answers, say,
  shown_pair, status_of, weak_link_count, withdraw_answers,
}
import ./scenes { play_with, play_with_look_alikes, play_with_two_sides }
import ./weak_links

with scenarios, test_tabs

fn listed_links(rae: TestClient) -> List<Text> { column(rae.open_tab("/weak-links"), 1) }

test "a second \"same\" confirms an animal, until it's taken back" {
  play_with_look_alikes(2, rae => {
    (ann, bo, cy) = (joined("ann"), joined("bo"), joined("cy"))
    tab = bo.open_tab("/match")
    as_open_pair = tab.screen()
    say(ann, 1, 2, :same)
    expect status_of(rae, 1) == :unconfirmed and weak_link_count(rae) == 1 and is_caught_up(ann)

    tab.reload()
    expect shown_pair(tab) == ["S-1", "S-2"] and tab.screen() == as_open_pair
    tab.click("Same")
    expect status_of(rae, 1) == :confirmed and weak_link_count(rae) == 0 and is_caught_up(cy)
    tab.click("Take back “Same” for S-1 and S-2")
    expect status_of(rae, 1) == :unconfirmed and shown_pair(tab) == ["S-1", "S-2"]
  })
}

test "a \"different\" disputes the animal, and she isn't asked to check that pair again" {
  play_with_look_alikes(2, rae => {
    (ann, bo, cy) = (joined("ann"), joined("bo"), joined("cy"))
    say(ann, 1, 2, :same)
    tab = bo.open_tab("/match")
    tab.click("Different")
    expect tab.is_visible("Your answer wasn't saved")
    expect tab.texts(css(".chain .muted")) == ["ann, now"]
    tab.click("Continue")
    expect rae.send(Server.animals.history(1)).sightings.size == 2
    expect status_of(rae, 1) == :disputed
    expect tab.is_visible("You're all caught up") and is_caught_up(cy)

    rae.open_tab("/").click("Dismiss bo's answer for S-1 and S-2")
    expect status_of(rae, 1) == :unconfirmed and next_pair(cy) == (1, 2) and is_caught_up(bo)
    kill()
    start([])
    expect is_caught_up(bo)

    withdraw_answers(rae, [1])
    expect status_of(rae, 1) == :seen_once and status_of(rae, 2) == :seen_once
    expect next_pair(bo) == (1, 2)
  })
}

test "a third person's match closes a ring and confirms it, but an author's own doesn't" {
  is_by_cy = each(true, false)
  play_with_look_alikes(3, rae => {
    (ann, bo, cy) = (joined("ann"), joined("bo"), joined("cy"))
    say(ann, 1, 2, :same)
    say(bo, 2, 3, :same)
    expect listed_links(rae) == ["S-1 and S-2", "S-2 and S-3"]
    expect next_pair(ann) == (2, 3) and next_pair(bo) == (1, 2)
    if is_by_cy {
      say(cy, 1, 3, :same)
      expect weak_link_count(rae) == 0 and status_of(rae, 1) == :confirmed
    } else {
      say(ann, 1, 3, :same)
      expect listed_links(rae) == ["S-1 and S-2", "S-1 and S-3"]
      expect status_of(rae, 1) == :unconfirmed
    }
  })
}

test "her third question is a check, and her fourth an open pair" {
  play_with_look_alikes(8, rae => {
    (ann, bo) = (joined("ann"), joined("bo"))
    say(ann, 1, 2, :same)
    tab = bo.open_tab("/match")
    var were_checks = List<Bool>()
    for button in ["Different", "Unsure", "Same", "Different"] {
      expect shown_pair(tab).size == 2
      were_checks.push(shown_pair(tab) == ["S-1", "S-2"])
      tab.click(button)
    }

    expect were_checks == [false, false, true, false]
    expect saved_answers(rae).size == 5
  })
}

test "the least alike is listed and checked first, until someone is unsure of it" {
  play_with([entry(four_markings), entry(four_markings), entry(four_markings[..2])], rae => {
    (ann, bo, cy) = (joined("ann"), joined("bo"), joined("cy"))
    say(ann, 1, 2, :same, cards_from: rae)
    say(ann, 2, 3, :same, cards_from: rae)
    expect column(rae.open_tab("/weak-links"), 4) == ["2 of 4", "4 of 4"]
    tab = bo.open_tab("/match")
    expect shown_pair(tab) == ["S-2", "S-3"]
    tab.click("Unsure")
    expect listed_links(rae) == ["S-2 and S-3", "S-1 and S-2"]
    expect shown_pair(tab) == ["S-1", "S-2"] and next_pair(cy) == (1, 2)
  })
}

test "her checks of an animal end once it holds both sightings of her doubted answer" {
  play_with_look_alikes(3, rae => {
    (ann, bo, cy) = (joined("ann"), joined("bo"), joined("cy"))
    say(bo, 1, 2, :same)
    say(ann, 2, 3, :same)
    withdraw_answers(rae, [2])
    expect next_pair(ann) == (1, 2)
    say(cy, 1, 3, :same)
    expect is_caught_up(ann) and next_pair(bo) == (1, 3) and next_pair(cy) == (1, 2)
  })
}

test "a match of two sides is never checked, but another researcher can confirm it" {
  play_with_two_sides((rae, tab) => {
    tab.click("Confirm")
    expect last_column(rae) == ["Status", "Confirmed", "Confirmed"]
  })
}

test "if it's withdrawn just before she presses, she's told, and nothing is saved" {
  play_with_two_sides((rae, tab) => {
    tab.set_network(:late_request(2s))
    tab.click("Confirm")
    withdraw_answers(rae, [1])
    wait(6s)
    expect tab.is_visible("That match has been withdrawn, so nothing was saved.")
    expect saved_answers(rae).size == 1
    expect last_column(rae) == ["Status", "Seen once", "Seen once"]
  })
}

test "removing the sighting at a weak link confirms the rest, which volunteers aren't shown" {
  play_with_look_alikes(3, rae => {
    (ann, bo) = (joined("ann"), joined("bo"))
    say(ann, 1, 2, :same)
    say(bo, 1, 2, :same)
    say(ann, 2, 3, :same)
    tab = rae.open_tab("/animals/1")
    expect tab.texts(css(".animal-status")) == ["Unconfirmed"]
    expect tab.texts(css(".matches li p"))
      == ["S-1 and S-2", "S-1 and S-2", "S-2 and S-3 Weak link"]
    tab.visit("/animals?filter=status:confirmed")
    expect not tab.is_visible("W-1")

    tab.visit("/sightings/3")
    tab.click("Remove")
    tab.click("Remove for good")
    tab.visit("/animals?filter=status:confirmed")
    expect column(tab, 1) == ["W-1"]

    home = ann.open_tab("/")
    expect home.texts(css(".stats > :last-child > *")) == ["Weak links", "0"]
    expect home.count(css(".stats a")) == 0
    expect ann.send(Server.weak_links.list(Query {})) fails e and e.kind is :forbidden
  })
}
