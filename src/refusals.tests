// What a volunteer is asked once she has read a refusal, however long that took her.
import calls { Seen }
import test_tabs { BrowserTab, css }
import extra/data_table { Query }
import server/scenarios { TestClient, becomes_true, wait }
import ./answers
import ./helpers {
  add_sightings, correct_to, entry, look_alikes, remove_sightings, saved_answers, say, shown_pair,
  withdraw_answers,
}
import ./matching
import ./scenes { play_with_two_pairs }

with scenarios, test_tabs

// Rae matches the pair that's on Ann's screen, and Ann answers "different".
fn open_refusal(rae: TestClient, ann: TestClient) -> BrowserTab {
  tab = ann.open_tab("/match")
  say(rae, 1, 2, :same)
  tab.click("Different")
  expect tab.is_visible("Your answer wasn't saved")
  tab
}

test "a pair that's settled or removed while she reads a refusal isn't asked" {
  play_with_two_pairs((rae, ann) => {
    tab = open_refusal(rae, ann)
    if each(true, false) {
      say(rae, 3, 4, :different, cards_from: rae)
    } else {
      remove_sightings(rae, [4])
    }

    wait(each(0s, 1m))
    tab.click("Continue")
    expect tab.is_visible("You're all caught up") and shown_pair(tab).is_empty()
  })
}

type Event = settle_next | correct_next | remove_next | withdraw_latest | enter_another

// Rae does something that bears on the pair that Ann would be asked next.
fn act(rae: TestClient, ann: TestClient, event: Event) {
  next = ann.send(Server.matching.next())
  match event {
    :settle_next => if next is some(question) {
      _ = rae.post_call(Server.matching.answer(Seen.of(question), :different))
    }
    :correct_next => if next?.second is some(it) {
      correct_to(rae, it.number, entry(it.markings, place: "Maui", side: it.side))
    }
    :remove_next => if next?.second is some(it) { remove_sightings(rae, [it.number]) }
    :withdraw_latest => {
      standing = rae.send(Server.answers.list(Query { filter: "status:standing" })).rows
      if standing.first() is some(it) { withdraw_answers(rae, [it.id]) }
    }
    :enter_another => add_sightings(rae, look_alikes(1))
  }
}

// Whether her screen has just what the server would now give her.
fn shows_what_is_due(tab: BrowserTab, ann: TestClient) -> Bool {
  question = ann.send(Server.matching.next()) else return tab.is_visible("You're all caught up")
  cards = [question.first, question.second]
  shown_pair(tab) == cards.map(it => "S-{it.number}")
    and tab.texts(css(".pair h2")) == cards.map(it => it.place)
}

test "whatever happens during a refusal, she then gets what's due, and a pair stays put" (
  during: [Event; 3],
  after: Event,
  uses_escape: Bool,
) {
  play_with_two_pairs((rae, ann) => {
    tab = open_refusal(rae, ann)
    for event in during { act(rae, ann, event) }
    tab.press(if uses_escape { "escape" } else { "enter" })
    expect shows_what_is_due(tab, ann) and tab.count(css("dialog")) == 0

    asked = shown_pair(tab)
    act(rae, ann, after)
    wait(5s)
    expect if asked.is_empty() { shows_what_is_due(tab, ann) } else { shown_pair(tab) == asked }
  })
}

test "her first key answers the pair that follows, even if it was corrected meanwhile" {
  play_with_two_pairs((rae, ann) => {
    tab = open_refusal(rae, ann)
    act(rae, ann, :correct_next)
    tab.click("Continue")
    tab.press("u")
    expect saved_answers(rae) == ["1 same 2 (Admin)", "3 unsure 4 (ann)"]
  })
}

test "in an outage the refusal stays, and she can continue afterward" {
  play_with_two_pairs((rae, ann) => {
    tab = open_refusal(rae, ann)
    act(rae, ann, :settle_next)
    tab.set_network(:offline)
    if each(true, false) { tab.click("Continue") } else { tab.press("escape") }
    wait(1m)
    expect tab.is_visible("Your answer wasn't saved")
    tab.set_network(:ok)
    tab.click("Continue")
    expect tab.is_visible("You're all caught up")
  })
}

test "a pair that opens again just as she's told that she's caught up is then shown" {
  play_with_two_pairs((rae, ann) => {
    tab = open_refusal(rae, ann)
    act(rae, ann, :settle_next)
    tab.set_network(:late_reply(1s), only: "matching/next")
    tab.click("Continue")
    act(rae, ann, :withdraw_latest)
    expect becomes_true(10s, () => shown_pair(tab) == ["S-3", "S-4"])
  })
}
