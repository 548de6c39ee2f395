import test_tabs { css }
import server/scenarios { move_clock, wait }
import ./helpers { joined, say, shown_pair, withdraw_answers }
import ./scenes { play_with_look_alikes }

with scenarios

test "a session counts her own standing answers, back to the last long pause" with test_tabs {
  play_with_look_alikes(6, rae => {
    (ann, bo) = (joined("ann"), joined("bo"))
    say(ann, 1, 2, :same)
    move_clock(31m)
    say(ann, 3, 4, :same)
    say(bo, 1, 6, :unsure)
    say(ann, 1, 5, :unsure)
    withdraw_answers(rae, [4])
    move_clock(29m)
    say(ann, 2, 3, :different)
    say(ann, 2, 6, :unsure)
    tab = ann.open_tab("/match")
    expect tab.is_visible("This session: 3 answers, 1 match, 3 other pairs settled")
    expect tab.attribute(css(".dots > :first-child"), "class") == "verdict-same"

    move_clock(30m)
    expect ann.send(Server.sessions.tally()) == Tally {}
  })
}

test "a volunteer takes back a slip, and is asked that pair again" with test_tabs {
  play_with_look_alikes(2, _ => {
    tab = joined("ann").open_tab("/match")
    tab.click("Same")
    tab.click("Take back “Same” for S-1 and S-2")
    expect shown_pair(tab) == ["S-1", "S-2"]
    wait(1s)
    tab.click("Different")
    expect tab.is_visible("This session: 1 answer, 0 matches, 0 other pairs settled")
  })
}

test "a pair that others have settled meanwhile isn't asked again, unless it's due as a check" {
  play_with_look_alikes(2, _ => {
    ann = joined("ann")
    for person in [copy ann, joined("bo")] { say(person, 1, 2, :same) }
    is_confirmed = each(false, true)
    if is_confirmed { say(joined("cy"), 1, 2, :same) }
    expect (ann.send(Server.sessions.take_back(1)) is none) == is_confirmed
  })
}

test "only her own answer can be taken back, and only for ten minutes" {
  play_with_look_alikes(2, _ => {
    ann = joined("ann")
    say(ann, 1, 2, :same)
    expect joined("bo").send(Server.sessions.take_back(1)) fails e and e.kind is :not_found
    move_clock(9m)
    expect ann.send(Server.sessions.tally()).undoable is not none
    move_clock(1m)
    expect ann.send(Server.sessions.tally()).undoable is none
    expect ann.send(Server.sessions.take_back(1)) fails e and e.message.contains("too late")
  })
}
