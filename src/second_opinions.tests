// From a match that rests on one person to a confirmed animal, as each person sees it on the page.
import test_tabs { BrowserTab, css }
import extra/data_table { Query }
import server/scenarios { TestClient, kill, start, wait }
import ../share/whales { Marking }
import ./animals
import ./answers
import ./helpers {
  column, entry, invited, is_caught_up, joined, judge, last_column, next_pair, shown_pair,
  signed_in, status_of, weak_link_count, withdraw_answers,
}
import ./main { play }
import ./sightings { Entry }
import ./weak_links

with scenarios, test_tabs

pub const four: List<Marking> = [:knuckles, :barnacles, :diatoms, :rope_scars]

// Rae is a researcher, and the others are volunteers.
pub data Cast { rae: TestClient, ann: TestClient, bo: TestClient, cy: TestClient }

pub fn Cast.match_up(self, person: TestClient, first: Int, second: Int) {
  judge(person, @rae, first, second, :same)
}

pub fn alike(count: Int) -> List<Entry> { List.filled(count, entry(four)) }

pub fn play_with(entries: [Entry], scene: fn(Cast)) {
  play(() => {
    rae = signed_in("admin")
    for typed in entries { _ = rae.send(Server.sightings.add(typed)) }
    scene(Cast { rae, ann: joined("ann"), bo: joined("bo"), cy: joined("cy") })
  })
}

fn listed_links(rae: TestClient) -> List<Text> { column(rae.open_tab("/weak-links"), 1) }

test "a second \"same\" confirms an animal, until it's taken back" {
  play_with(alike(2), cast => {
    Cast { rae, ann, bo, cy } = cast
    tab = bo.open_tab("/match")
    as_open_pair = tab.screen()
    cast.match_up(ann, 1, 2)
    expect status_of(rae, 1) == :unconfirmed and weak_link_count(rae) == 1 and is_caught_up(ann)

    tab.reload()
    expect shown_pair(tab) == ["S-1", "S-2"] and tab.screen() == as_open_pair
    tab.click("Same")
    expect status_of(rae, 1) == :confirmed and weak_link_count(rae) == 0 and is_caught_up(cy)
    tab.click("Take back “Same” for S-1 and S-2")
    expect status_of(rae, 1) == :unconfirmed and shown_pair(tab) == ["S-1", "S-2"]
  })
}

test "a \"different\" disputes the animal, and she isn't asked to check that pair again" {
  play_with(alike(2), cast => {
    Cast { rae, ann, bo, cy } = cast
    cast.match_up(ann, 1, 2)
    tab = bo.open_tab("/match")
    tab.click("Different")
    expect tab.is_visible("Your answer wasn't saved")
    expect tab.texts(css(".chain .muted")) == ["ann, now"]
    tab.click("Continue")
    expect rae.send(Server.animals.history(1)).sightings.size == 2
    expect status_of(rae, 1) == :disputed
    expect tab.is_visible("You're all caught up") and is_caught_up(cy)

    rae.open_tab("/").click("Dismiss bo's answer for S-1 and S-2")
    expect status_of(rae, 1) == :unconfirmed and next_pair(cy) == (1, 2) and is_caught_up(bo)
    kill()
    start([])
    expect is_caught_up(bo)

    withdraw_answers(rae, [1])
    expect status_of(rae, 1) == :seen_once and status_of(rae, 2) == :seen_once
    expect next_pair(bo) == (1, 2)
  })
}

test "a third person's match closes a ring and confirms it, but an author's own doesn't" {
  is_by_cy = each(true, false)
  play_with(alike(3), cast => {
    Cast { rae, ann, bo, cy } = cast
    cast.match_up(ann, 1, 2)
    cast.match_up(bo, 2, 3)
    expect listed_links(rae) == ["S-1 and S-2", "S-2 and S-3"]
    expect next_pair(ann) == (2, 3) and next_pair(bo) == (1, 2)
    if is_by_cy {
      cast.match_up(cy, 1, 3)
      expect weak_link_count(rae) == 0 and status_of(rae, 1) == :confirmed
    } else {
      cast.match_up(ann, 1, 3)
      expect listed_links(rae) == ["S-1 and S-2", "S-1 and S-3"]
      expect status_of(rae, 1) == :unconfirmed
    }
  })
}

test "her third question is a check, and her fourth an open pair" {
  play_with(alike(8), cast => {
    cast.match_up(cast.ann, 1, 2)
    tab = cast.bo.open_tab("/match")
    var were_checks = List<Bool>()
    for button in ["Different", "Unsure", "Same", "Different"] {
      expect shown_pair(tab).size == 2
      were_checks.push(shown_pair(tab) == ["S-1", "S-2"])
      tab.click(button)
    }

    expect were_checks == [false, false, true, false]
    expect cast.rae.send(Server.answers.list(Query {})).total == 5
  })
}

test "the least alike is listed and checked first, until someone is unsure of it" {
  play_with(alike(2) + [entry(four[..2])], cast => {
    Cast { rae, ann, bo, cy } = cast
    cast.match_up(ann, 1, 2)
    cast.match_up(ann, 2, 3)
    expect column(rae.open_tab("/weak-links"), 4) == ["2 of 4", "4 of 4"]
    tab = bo.open_tab("/match")
    expect shown_pair(tab) == ["S-2", "S-3"]
    tab.click("Unsure")
    expect listed_links(rae) == ["S-2 and S-3", "S-1 and S-2"]
    expect shown_pair(tab) == ["S-1", "S-2"] and next_pair(cy) == (1, 2)
  })
}

test "her checks of an animal end once it holds both sightings of her doubted answer" {
  play_with(alike(3), cast => {
    Cast { rae, ann, bo, cy } = cast
    cast.match_up(bo, 1, 2)
    cast.match_up(ann, 2, 3)
    withdraw_answers(rae, [2])
    expect next_pair(ann) == (1, 2)
    cast.match_up(cy, 1, 3)
    expect is_caught_up(ann) and next_pair(bo) == (1, 3) and next_pair(cy) == (1, 2)
  })
}

// Rae has matched a left side with a right one. The scene gets Sam's tab, open at their comparison.
fn play_with_two_sides(scene: fn(TestClient, BrowserTab)) {
  play_with([entry(four), entry(four, side: :right)], cast => {
    (sam, _) = invited("sam", :researcher)
    cast.match_up(cast.rae, 1, 2)
    expect is_caught_up(cast.ann) and is_caught_up(sam)
    own = cast.rae.open_tab("/compare/1/2")
    expect own.is_visible("You've already answered for this pair.") and own.count("Confirm") == 0

    tab = sam.open_tab("/weak-links")
    expect column(tab, 4) == ["4 of 4, on different sides"]
    tab.click("S-1 and S-2")
    scene(cast.rae, tab)
  })
}

test "a match of two sides is never checked, but another researcher can confirm it" {
  play_with_two_sides((rae, tab) => {
    tab.click("Confirm")
    expect last_column(rae) == ["Status", "Confirmed", "Confirmed"]
  })
}

test "if it's withdrawn just before she presses, she's told, and nothing is saved" {
  play_with_two_sides((rae, tab) => {
    tab.set_network(:late_request(2s))
    tab.click("Confirm")
    withdraw_answers(rae, [1])
    wait(6s)
    expect tab.is_visible("That match has been withdrawn, so nothing was saved.")
    expect rae.send(Server.answers.list(Query {})).total == 1
    expect last_column(rae) == ["Status", "Seen once", "Seen once"]
  })
}

test "removing the sighting at a weak link confirms the rest, which volunteers aren't shown" {
  play_with(alike(3), cast => {
    Cast { rae, ann, bo, .. } = cast
    cast.match_up(ann, 1, 2)
    cast.match_up(bo, 1, 2)
    cast.match_up(ann, 2, 3)
    tab = rae.open_tab("/animals/1")
    expect tab.texts(css(".animal-status")) == ["Unconfirmed"]
    expect tab.texts(css(".matches li p"))
      == ["S-1 and S-2", "S-1 and S-2", "S-2 and S-3 Weak link"]
    tab.visit("/animals?filter=status:confirmed")
    expect not tab.is_visible("W-1")

    tab.visit("/sightings/3")
    tab.click("Remove")
    tab.click("Remove for good")
    tab.visit("/animals?filter=status:confirmed")
    expect column(tab, 1) == ["W-1"]

    home = ann.open_tab("/")
    expect home.texts(css(".stats > :last-child > *")) == ["Weak links", "0"]
    expect home.count(css(".stats a")) == 0
    expect ann.send(Server.weak_links.list(Query {})) fails e and e.kind is :forbidden
  })
}
