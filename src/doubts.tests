// What someone may answer for once a researcher has withdrawn an answer of hers.
import test_tabs
import server/scenarios { TestClient, kill, start }
import ../share/whales { Verdict }
import ./animals
import ./disputes
import ./helpers {
  answering, correct_to, entry, invited, joined, next_pair, remove_sightings, saved_answers, say,
  shown_pair, withdraw_answers,
}
import ./scenes { play_with_answer, play_with_look_alikes }
import ./sessions

with scenarios, test_tabs

fn left_to_others(first: u32, second: u32) -> Text {
  pair = "S-{first} and S-{second}"
  "Your answer about the whales in {pair} was withdrawn, so that pair is for someone else."
}

// Whatever she answers, she's told so, and no answer or dispute is saved.
fn expect_barred(person: TestClient, rae: TestClient, first: u32, second: u32) {
  answer_count = saved_answers(rae).size
  for verdict in Verdict.all {
    expect person.send(answering(first, second, verdict)) fails e
      and e.kind is :forbidden
      and e.message == left_to_others(first, second)
  }

  expect saved_answers(rae).size == answer_count
  expect rae.send(Server.disputes.list(1)).count == 0
}

test "a doubted answer can't be remade through another of the animal's sightings" {
  play_with_answer(each(:same, :different), (rae, ann) => {
    withdraw_answers(rae, [2])
    kill()
    start([])
    expect ann.open_tab("/match").is_visible("You're all caught up")
    expect_barred(ann, rae, 1, 3)
    expect next_pair(joined("cy")) is some((1 | 2, 3))
  })
}

test "an answer that she took back herself bars nothing" {
  play_with_answer(:same, (_, ann) => {
    _ = ann.send(Server.sessions.take_back(2))
    expect next_pair(ann) is some((1 | 2, 3))
    say(ann, 1, 3, :same)
  })
}

test "nor does one that was lost to a correction" {
  play_with_answer(:same, (rae, ann) => {
    for typed in [entry([:diatoms]), entry([:knuckles])] { correct_to(rae, 3, typed) }
    expect next_pair(ann) is some((1 | 2, 3))
    say(ann, 1, 3, :same)
  })
}

test "a doubted \"unsure\" bars only its own pair" {
  play_with_answer(:unsure, (rae, ann) => {
    withdraw_answers(rae, [2])
    expect next_pair(ann) == (1, 3)
    say(ann, 1, 3, :same)
  })
}

test "so does a doubted answer whose sightings are one animal" {
  play_with_answer(:same, (rae, ann) => {
    withdraw_answers(rae, [2])
    say(rae, 2, 3, :same)
    expect ann.send(answering(2, 3, :same)) fails e and e.kind is :forbidden
    say(ann, 1, 3, :same)
  })
}

test "she can't dispute a pair that's for someone else" {
  play_with_answer(:same, (rae, ann) => {
    withdraw_answers(rae, [2])
    say(rae, 2, 3, :different)
    expect_barred(ann, rae, 1, 3)
  })
}

test "the bar follows the animals as they join and split" {
  play_with_look_alikes(4, rae => {
    (ann, bo) = (joined("ann"), joined("bo"))
    say(ann, 1, 2, :different)
    withdraw_answers(rae, [1])
    say(bo, 2, 3, :same)
    say(ann, 2, 3, :unsure)  // so that she isn't asked to check it
    expect_barred(ann, rae, 1, 3)
    for _ in 0..3 {
      (first, second) = next_pair(ann) else panic("there are three pairs with 4")
      expect second == 4
      say(ann, first, second, :unsure)
    }

    expect next_pair(ann) is none
    _ = bo.send(Server.sessions.take_back(2))
    say(ann, 1, 3, :same)
  })
}

test "removing either sighting ends the bar" {
  play_with_look_alikes(4, rae => {
    ann = joined("ann")
    say(ann, 1, 2, :same)
    say(rae, 1, 3, :same)
    say(rae, 2, 4, :same)
    withdraw_answers(rae, [1])
    expect_barred(ann, rae, 3, 4)
    remove_sightings(rae, [each(1, 2)])
    say(ann, 3, 4, :same)
  })
}

test "her other answers stay, but one that she takes back isn't put to her again" {
  play_with_answer(:same, (rae, ann) => {
    say(ann, 1, 3, :same)
    withdraw_answers(rae, [2])
    expect rae.send(Server.animals.history(3)).animal.number == 1
    tab = ann.open_tab("/match")
    tab.click("Take back “Same” for S-1 and S-3")
    expect tab.is_visible("You're all caught up")
  })
}

test "a volunteer whose pair has just been barred is told, and moves on" {
  play_with_look_alikes(3, rae => {
    ann = joined("ann")
    say(ann, 1, 2, :unsure)
    say(ann, 2, 3, :same)
    withdraw_answers(rae, [2])
    tab = ann.open_tab("/match")
    expect shown_pair(tab) == ["S-1", "S-3"]
    say(rae, 1, 2, :same)
    tab.click("Same")
    expect tab.is_visible(left_to_others(1, 3)) and tab.is_visible("You're all caught up")
  })
}

test "a researcher who was doubted isn't asked when she compares the two animals" {
  play_with_look_alikes(3, rae => {
    (sam, _) = invited("sam", :researcher)
    say(rae, 1, 2, :same)
    say(sam, 2, 3, :same)
    withdraw_answers(rae, [2])
    tab = sam.open_tab("/compare/1/3")
    expect tab.is_visible("This pair is still open") and tab.is_visible(left_to_others(1, 3))
    expect_barred(sam, rae, 1, 3)
  })
}
