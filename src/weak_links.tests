import test_tabs
import server/scenarios { becomes_true }
import ../share/whales { Side, pair_label }
import ./helpers { column, entry, joined, say, signed_in, weak_link_count, withdraw_answers }
import ./scenes { play, play_with_look_alikes }

with scenarios

test "a match is a weak link until other people's matches join its sightings" {
  play_with_look_alikes(3, rae => {
    (ann, bo) = (joined("ann"), joined("bo"))
    say(ann, 1, 2, :same)
    say(bo, 2, 3, :same)
    say(bo, 1, 2, :unsure)
    expect weak_link_count(ann) == 2
    say(joined("cy"), 1, 3, :same)
    expect weak_link_count(ann) == 0
    withdraw_answers(rae, [4])
    expect weak_link_count(ann) == 2
  })
}

test "a ring of one person's matches is all weak links, even a researcher's" {
  play_with_look_alikes(3, rae => {
    for (first, second) in [(u32(1), u32(2)), (2, 3), (1, 3)] { say(rae, first, second, :same) }
    expect weak_link_count(rae) == 3
  })
}

test "the list has the lowest share first, and leads to each pair's comparison" with test_tabs {
  play(() => {
    (rae, ann, bo) = (signed_in("admin"), joined("ann"), joined("bo"))
    tab = rae.open_tab("/animals")
    tab.click("Weak links")
    expect tab.is_visible("No match rests on one person.")
    for count in [11, 10, 9, 10, 10] {
      _ = rae.send(Server.sightings.add(entry(Side.left.checklist()[..count])))
    }

    _ = rae.send(Server.sightings.add(entry([:dark_spots], side: :flukes)))
    say(bo, 4, 5, :same, cards_from: rae)
    say(bo, 1, 2, :same, cards_from: rae)
    say(ann, 2, 3, :same, cards_from: rae)
    say(rae, 5, 6, :same, cards_from: rae)
    say(ann, 1, 4, :unsure, cards_from: rae)
    expect becomes_true(2s, () => column(tab, 1).size == 4)
    expect column(tab, 1) == ["S-5 and S-6", "S-2 and S-3", "S-1 and S-2", "S-4 and S-5"]
    expect column(tab, 2) == ["W-4", "W-1", "W-1", "W-4"]
    expect column(tab, 3) == ["Admin", "ann", "bo", "bo"]
    expect column(tab, 4) == ["0 of 11, on different sides", "9 of 10", "10 of 11", "10 of 10"]

    tab.click("S-2 and S-3")
    tab.click("Withdraw ann's answer for S-2 and S-3")
    tab.click("Withdraw")
    tab.back()
    expect column(tab, 1) == ["S-5 and S-6", "S-1 and S-2", "S-4 and S-5"]
  })
}

test "every weak link is on one of the list's pages, with ties by the sightings' numbers"
    with test_tabs {
  play_with_look_alikes(28, rae => {
    for second in reverse u32(2)..=28 { say(rae, 1, second, :same) }
    labels = List.filled_by(27, i => pair_label(1, i + 2))
    tab = rae.open_tab("/")
    tab.click("Weak links")
    expect column(tab, 1) == labels[..25]
    tab.click("Next page")
    expect column(tab, 1) == labels[25..]
    tab.click("S-1 and S-28")
    tab.back()
    expect column(tab, 1) == labels[25..]
    tab.visit("/weak-links?page=9")
    expect column(tab, 1) == labels[25..]

    // Every data table ignores a number that's too large to be a page.
    tab.visit("/weak-links?page={Int.max_value()}")
    expect column(tab, 1) == labels[..25]
  })
}
