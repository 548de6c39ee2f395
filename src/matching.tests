import tasks
import test_tabs { css }
import extra/data_table { Query }
import server/scenarios { anonymous, becomes_true, power_loss, start, wait }
import ../share/whales { Side }
import ./helpers {
  add_sightings, answering, entry, joined, next_pair, say, shown_pair, signed_in, sketched,
  withdraw_answers,
}
import ./overview
import ./scenes { play, play_with_look_alikes }
import ./sessions

with scenarios

// Writes a refusal as in "1 same (ann) 2 different (bo) 3".
fn chain_in(outcome: Outcome) -> Text {
  :refused(found) = outcome else return "saved"
  links =
    found.links.map(link => " {link.answer.verdict.name} ({link.answer.author}) {link.to.number}")
  "{found.start.number}{links.join("")}"
}

test "only similar sightings of the same side are asked about, or can be answered for" {
  play_with_look_alikes(1, rae => {
    ann = joined("ann")
    _ = rae.send(Server.sightings.add(entry([:knuckles], side: :right)))
    _ = rae.send(Server.sightings.add(entry([:knuckles, :diatoms, :barnacles])))
    expect next_pair(ann) is none
    cards = rae.send(Server.sightings.list(Query { sort: "sighting" })).rows
    unlike = Seen.of(Question { first: cards[0], second: cards[each(1, 2)] })
    expect ann.send(Server.matching.answer(unlike, :same)) fails e and e.code == "changed_elsewhere"
    expect rae.send(Server.matching.answer(unlike, :same)) is :saved(_)

    // Her match makes an animal, but isn't counted among the similar pairs.
    totals = ann.send(Server.overview.totals())
    expect (totals.animals, totals.answered_pairs, totals.skipped_pairs) == (2, 0, 0)
  })
}

test "a similar pair is asked about, whichever side it shows" {
  side = each(Side.left, Side.right, Side.flukes)
  play(() => {
    rae = signed_in("admin")
    for _ in 0..2 {
      _ = rae.send(Server.sightings.add(entry(side.checklist(), side: side)))
    }

    expect next_pair(joined("ann")) == (1, 2)
  })
}

test "pairs whose answer follows from others are skipped, and counted as spared" {
  play_with_look_alikes(4, _ => {
    ann = joined("ann")
    expect ann.send(answering(1, 2, :same)) is :saved(0)
    expect ann.send(answering(3, 4, :same)) is :saved(0)
    verdict = each(Verdict.same, Verdict.different)
    expect ann.send(answering(2, 3, verdict)) is :saved(3)
    expect next_pair(ann) is none

    // Someone else is only asked to check her matches.
    bo = joined("bo")
    var matched: List<(u32, u32)> = [(1, 2), (3, 4)]
    if verdict == :same { matched.push((2, 3)) }
    for _ in matched {
      (first, second) = next_pair(bo) else panic("each match is checked")
      expect matched.has((first, second))
      say(bo, first, second, :same)
    }

    expect next_pair(bo) is none and next_pair(joined("cy")) is none
  })
}

test "an unsure pair stays open for others, but isn't put to the same volunteer again" {
  play_with_look_alikes(2, _ => {
    ann = joined("ann")
    say(ann, 1, 2, :unsure)
    expect next_pair(ann) is none and next_pair(joined("bo")) == (1, 2)
    expect ann.send(answering(1, 2, :same)) fails e
      and e.message == "You've already answered for this pair."
  })
}

test "a pair that has stumped someone waits behind one that's less alike" {
  play_with_look_alikes(2, rae => {
    (ann, bo) = (joined("ann"), joined("bo"))
    add_sightings(rae, [entry([:diatoms]), entry([:diatoms, :barnacles])])
    expect next_pair(bo) == (1, 2)
    say(ann, 1, 2, :unsure)
    expect next_pair(bo) == (3, 4)
  })
}

test "a pair gets its place back once the unsure answer is withdrawn" {
  play_with_look_alikes(2, rae => {
    (ann, bo) = (joined("ann"), joined("bo"))
    add_sightings(rae, [entry([:diatoms]), entry([:diatoms, :barnacles])])
    say(ann, 1, 2, :unsure)
    if each(true, false) {
      withdraw_answers(rae, [1])
    } else {
      _ = ann.send(Server.sessions.take_back(1))
    }

    expect next_pair(bo) == (1, 2)
  })
}

test "a contradiction is refused with the answers that it conflicts with, even after a restart" {
  play_with_look_alikes(5, _ => {
    (ann, bo, cy) = (joined("ann"), joined("bo"), joined("cy"))
    say(ann, 1, 5, :unsure)
    say(ann, 1, 3, :same)
    say(bo, 2, 3, :same)
    say(ann, 2, 4, :different)
    power_loss()
    start([])
    expect chain_in(cy.send(answering(1, 2, :different))) == "1 same (ann) 3 same (bo) 2"
    expect chain_in(cy.send(answering(1, 4, :same)))
      == "1 same (ann) 3 same (bo) 2 different (ann) 4"

    // Neither was saved, so she can still agree.
    say(cy, 1, 2, :same)
    say(cy, 1, 4, :different)
  })
}

test "of three answers at once that can't all be true, exactly one is refused" {
  play_with_look_alikes(3, _ => {
    people = [joined("ann"), joined("bo"), joined("cy")]
    answers = [answering(1, 2, :same), answering(2, 3, :same), answering(1, 3, :different)]
    simulate(only: [], () => {
      outcomes = tasks.map_index(3, i => people[i].send(answers[i]))
      expect outcomes.count(outcome => outcome is :refused(_)) == 1
    })
  })
}

test "a made-up question is refused" {
  play_with_look_alikes(2, _ => {
    ann = joined("ann")
    expect anonymous().send(answering(1, 2, :same)) fails e and e.kind is :signed_out
    expect ann.send(answering(1, 1, :different)) fails e and e.kind is :invalid
    expect ann.send(answering(1, 9, :same)) fails e and e.code == "changed_elsewhere"
    expect ann.send(answering(2, 1, :same)) fails e and e.code == "changed_elsewhere"
  })
}

test "a made-up question doesn't show a volunteer which sightings exist, or which are alike" {
  play_with_look_alikes(1, rae => {
    ann = joined("ann")
    add_sightings(rae, [entry([:knuckles], place: "Maui"), entry([:diatoms])])
    replies = [u32(2), 3, 4].map(number => ann.post_call(answering(1, number, :same)))
    expect replies.map(it => it.status()) == [400, 400, 400]
    expect Set.of(replies.map(it => it.body)).size == 1
  })
}

// ## Through the page

test "a volunteer reads two descriptions across, and answers" with test_tabs {
  play(() => {
    rae = signed_in("admin")
    first = sightings.Entry { ..entry([:knuckles, :diatoms, :rope_scars]), remarks: "A big adult." }
    second = entry([:knuckles, :diatoms, :shark_bites], date: "2025-06-29", place: "Maui")
    add_sightings(rae, [first, second])
    tab = joined("ann").open_tab("/match")
    expect tab.is_visible("Left side, 2 of 4 markings in common, seen 367 days apart")
    expect tab.texts(css(".pair h2")) == ["Sitka Sound", "Maui"] and tab.is_visible("A big adult.")
    expect tab.texts(css(".pair hgroup p")) == ["Jul 1, 2026 · S-1", "Jun 29, 2025 · S-2"]
    expect tab.texts(css("[aria-label=S-2] li")) == [
      "Knuckles on tail stock",
      "Yellow diatom film",
      "Rope scars (not seen)",
      "Cookiecutter bites",
    ]
    expect tab.texts(css(".only-here")) == ["Rope scars", "Cookiecutter bites"]
    expect sketched(tab, "[aria-label=S-1]") == [:knuckles, :diatoms, :rope_scars]
    expect sketched(tab, "[aria-label=S-2]") == [:knuckles, :diatoms, :shark_bites]

    tab.click("Different")
    expect tab.is_visible("You're all caught up")
    _ = rae.send(Server.sightings.add(entry([:knuckles, :shark_bites])))
    expect becomes_true(5s, () => shown_pair(tab) == ["S-2", "S-3"])
  })
}

test "a key answers once, however long it's held and whatever the network does" with test_tabs {
  play_with_look_alikes(3, _ => {
    tab = joined("ann").open_tab("/match")
    first_pair = shown_pair(tab)
    tab.set_network(each(:ok, :lost_request(1), :lost_reply(1), :repeat(5s)))
    tab.key_down("s")
    wait(45s)
    tab.key_repeat("s")
    tab.key_up("s")
    expect shown_pair(tab).size == 2 and shown_pair(tab) != first_pair
    tab.press("d")
    expect tab.is_visible("You're all caught up")
  })
}

test "a volunteer whose pair has just been settled is shown what her answer conflicts with"
    with test_tabs {
  play_with_look_alikes(3, _ => {
    (ann, bo, cy) = (joined("ann"), joined("bo"), joined("cy"))
    say(cy, 1, 2, :unsure)
    say(cy, 2, 3, :unsure)
    tab = cy.open_tab("/match")
    say(ann, 1, 2, :same)
    say(bo, 2, 3, :different)
    tab.hide()
    tab.show()
    expect shown_pair(tab) == ["S-1", "S-3"]

    tab.click("Same")
    expect tab.is_visible(
      "You answered “Same”, but these answers show that S-1 and S-3 are different whales."
    )
    expect tab.texts(css(".chain strong")) == ["S-1", "S-2", "S-3"]
    expect tab.texts(css(".chain .badge")) == ["Same", "Different"]
    expect tab.texts(css(".chain .muted")) == ["ann, now", "bo, now"]
    tab.click("Continue")
    expect tab.is_visible("You're all caught up")
  })
}
