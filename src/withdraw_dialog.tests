// The Withdraw dialog, while other people change the catalog under it.
import test_tabs { BrowserTab, css }
import server/scenarios { becomes_true, wait }
import ./helpers {
  animal_count, correct_to, entry, invited, remove_sightings, saved_answers, say, shown_pair,
  withdraw_answers,
}
import ./scenes { play_with_look_alikes, play_with_two_pairs }
import ./sessions

with scenarios, test_tabs

const withdraw_button = "Withdraw ann's answer for S-1 and S-2"
const only_anns: List<Text> = ["1 same 2 (ann, withdrawn)"]

// Presses each key wherever the focus is, as someone does who isn't looking at the screen.
fn type_blind(tab: BrowserTab, text: Str) {
  for letter in text.chars {
    tab.press(if letter == ' ' { "space" } else { "{letter}" })
  }
}

fn says_already_withdrawn(tab: BrowserTab) -> Bool {
  tab.texts(css("dialog[open] [role=alert]")) is [only]
    and only.ends_with("has already withdrawn answer 1.")
    and not tab.is_visible("W-1 will split into 2 animals:")
}

test "a reason isn't taken for an answer when the match that it's about has just been withdrawn" {
  play_with_two_pairs((rae, ann) => {
    (sam, _) = invited("sam", :researcher)
    say(ann, 1, 2, :same)
    tab = rae.open_tab("/compare/1/2")
    tab.click(withdraw_button)
    type_blind(tab, "the fin ")
    if each(true, false) {
      withdraw_answers(sam, [1])
    } else {
      _ = ann.send(Server.sessions.take_back(1))
    }

    wait(4s)
    type_blind(tab, "is not the same, surely")
    expect saved_answers(rae) == only_anns and animal_count(rae) == 4
    expect says_already_withdrawn(tab)

    tab.click("Close")
    expect tab.is_visible("Is this the same whale?") and shown_pair(tab) == ["S-1", "S-2"]
  })
}

type Loss = withdrawn | taken_back | corrected | removed

test "wherever it was opened and however the answer goes, the dialog stays and takes her typing" {
  address = each("/compare/1/2", "/animals/1", "/animals/2", "/answers")
  (loss, pause, is_gone_first) = (each(Loss.all), each(1s, 4s), each(false, true))
  play_with_two_pairs((rae, ann) => {
    (sam, _) = invited("sam", :researcher)
    say(ann, 1, 2, :same)
    tab = rae.open_tab(address)
    if is_gone_first {
      tab.set_network(:late_request(500ms), only: "withdrawals/effect")
    }

    tab.click(withdraw_button)
    type_blind(tab, "a ")
    match loss {
      :withdrawn => withdraw_answers(sam, [1])
      :taken_back => _ = ann.send(Server.sessions.take_back(1))
      :corrected => correct_to(sam, 2, entry([:knuckles, :diatoms]))
      :removed => remove_sightings(sam, [2])
    }

    wait(pause)
    type_blind(tab, " s d u ")

    // After the short pause the page hasn't heard yet, and learns it from her Enter.
    if pause == 4s { expect says_already_withdrawn(tab) }
    tab.press("enter")
    expect says_already_withdrawn(tab) and saved_answers(rae) == only_anns

    tab.press("escape")
    expect tab.count(css("dialog")) == 0 and saved_answers(rae) == only_anns
  })
}

test "a pair that opens and is settled again behind the dialog isn't asked when she closes it" {
  play_with_two_pairs((rae, ann) => {
    (sam, _) = invited("sam", :researcher)
    say(ann, 1, 2, :same)
    tab = rae.open_tab("/compare/1/2")
    tab.click(withdraw_button)
    withdraw_answers(sam, [1])
    wait(4s)
    say(sam, 1, 2, :different)
    wait(4s)
    tab.click("Close")
    expect tab.is_visible("S-1 and S-2 are different whales")
  })
}

test "the dialog still follows its answer after its screen has gone" {
  play_with_look_alikes(3, rae => {
    (ann, _) = invited("ann")
    say(ann, 1, 2, :same)
    say(ann, 2, 3, :same)
    tab = rae.open_tab("/compare/1/3")
    tab.click(withdraw_button)
    remove_sightings(rae, [3])
    wait(4s)
    expect tab.is_visible("W-1 will split into 2 animals:")
    withdraw_answers(rae, [1])
    expect becomes_true(4s, () => says_already_withdrawn(tab))
  })
}

test "the dialog doesn't go back with her to another screen" {
  play_with_two_pairs((rae, ann) => {
    say(ann, 1, 2, :same)
    tab = rae.open_tab("/")
    tab.click("Answers")
    tab.click(withdraw_button)
    tab.back()
    expect tab.is_visible("Start matching") and tab.count(css("dialog")) == 0
  })
}

test "her own withdrawal closes the dialog and unticks the rows, and canceling leaves them" {
  play_with_two_pairs((rae, ann) => {
    say(ann, 1, 2, :same)
    tab = rae.open_tab("/answers")
    tab.click(css("thead input"))
    for (button, ticked) in [("Cancel", 1), ("Withdraw", 0)] {
      tab.click("Withdraw 1 answer")
      tab.click(button)
      expect tab.count(css("dialog")) == 0 and tab.count(css("tbody input:checked")) == ticked
    }

    expect not tab.screen().contains("already withdrawn")
  })
}
