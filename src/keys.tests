// The keys S, D and U answer the question that's on the screen, and no other key does by accident.
import test_tabs { BrowserTab, css }
import server/scenarios { becomes_true, wait }
import ../share/whales { Verdict }
import ./helpers { correct_to, entry, joined, saved_answers, say, shown_pair, withdraw_answers }
import ./scenes { play_with_look_alikes, play_with_two_pairs }

with scenarios, test_tabs

test "a key answers after a click on the Match link" {
  play_with_look_alikes(2, rae => {
    tab = joined("ann").open_tab("/match")
    tab.click("Match")
    tab.press("d")
    expect saved_answers(rae) == ["1 different 2 (ann)"]
  })
}

test "each key answers once, wherever the focus is" {
  (address, tabs) = (each("/match", "/compare/1/2"), each(0..=13))
  (key, verdict) = [("s", Verdict.same), ("d", :different), ("u", :unsure)][tabs % 3]
  play_with_look_alikes(3, rae => {
    tab = rae.open_tab(address)

    // From the first link, that reaches every control and then goes past the last.
    tab.focus("Whale Matching")
    for _ in 0..tabs { tab.press("tab") }
    tab.press(key)
    expect saved_answers(rae) is [only] and only.contains(" {verdict.name} ")
  })
}

test "keys in quick succession each answer, and one with Ctrl doesn't" {
  play_with_look_alikes(6, rae => {
    tab = joined("ann").open_tab("/")
    tab.click("Match")
    for key in ["d", "d", "ctrl+s", "u", "u", "s"] { tab.press(key) }
    expect saved_answers(rae).map(it => Text(it.words().list()[1]))
      == ["different", "different", "unsure", "unsure", "same"]
  })
}

test "a key answers while the focus is on a toast" {
  play_with_look_alikes(2, rae => {
    say(joined("ann"), 1, 2, :same)
    tab = rae.open_tab("/compare/1/2")
    tab.click("Withdraw ann's answer for S-1 and S-2")
    tab.type("Reason (optional, and shown to whoever answered)", "Unsound")
    tab.press("d")
    tab.click("Withdraw")
    tab.press_in(css(".toast button"), "u")
    expect saved_answers(rae) == ["1 same 2 (ann, withdrawn)", "1 unsure 2 (Admin)"]
  })
}

test "a key answers after a notice has been dismissed" {
  play_with_look_alikes(2, rae => {
    tab = joined("ann").open_tab("/match")
    correct_to(rae, 1, entry([:knuckles], place: "Maui"))
    tab.press("s")
    tab.click("Dismiss")
    tab.press("d")
    expect saved_answers(rae) == ["1 different 2 (ann)"]
  })
}

test "no key answers while a refusal is open" {
  play_with_look_alikes(2, rae => {
    tab = joined("ann").open_tab("/match")
    say(rae, 1, 2, :same)
    tab.press("d")
    if each(false, true) { tab.click(css("dialog h2")) }
    for key in ["s", "u"] { tab.press(key) }
    expect tab.is_visible("Your answer wasn't saved") and saved_answers(rae) == ["1 same 2 (Admin)"]
  })
}

test "nor while she's signing in again" {
  play_with_look_alikes(2, rae => {
    ann = joined("ann")
    tab = ann.open_tab("/match")
    _ = ann.post("/_calls/sign_out", "")
    tab.click("Match")
    tab.focus("Email")
    for key in ["s", "u", "d"] { tab.press(key) }
    expect tab.value("Email") == "sud" and saved_answers(rae).is_empty()
  })
}

test "a key that's pressed with no question on the screen doesn't answer a later one" {
  play_with_look_alikes(2, rae => {
    tab = rae.open_tab("/sightings/new")
    tab.press_in("Place", "s")
    expect tab.value("Place") == "s"
    tab.click("Home")
    tab.press("d")
    tab.click("Match")
    expect shown_pair(tab) == ["S-1", "S-2"] and saved_answers(rae).is_empty()
  })
}

// ## Space and Enter

// The page drops an Enter that comes within half a second of a click, so she takes her time.
fn press_slowly(tab: BrowserTab, keys: [Str]) {
  for key in keys {
    wait(1s)
    tab.press(key)
  }
}

test "Space and Enter don't repeat her click on the next pair, until she moves to a button" {
  play_with_two_pairs((rae, ann) => {
    tab = ann.open_tab("/match")
    tab.click("Same")
    press_slowly(tab, ["space", "enter"])
    expect shown_pair(tab) == ["S-3", "S-4"] and saved_answers(rae) == ["1 same 2 (ann)"]

    press_slowly(tab, ["tab", "tab"])
    expect tab.is_focused("Different")
    tab.press(each("enter", "space"))
    expect saved_answers(rae) == ["1 same 2 (ann)", "3 different 4 (ann)"]
  })
}

test "pressing Enter twice closes a refusal, and doesn't answer the next pair" {
  play_with_two_pairs((rae, ann) => {
    tab = ann.open_tab("/match")
    say(rae, 1, 2, :same)
    tab.click("Different")
    press_slowly(tab, ["enter", "enter"])
    expect shown_pair(tab) == ["S-3", "S-4"] and saved_answers(rae) == ["1 same 2 (Admin)"]
    tab.press("u")
    expect saved_answers(rae) == ["1 same 2 (Admin)", "3 unsure 4 (ann)"]
  })
}

type Press = click | enter | space | letter | letter_then_moving

// Answers "different", and leaves the focus on one of the buttons if the page lets it stay.
fn answer_different(tab: BrowserTab, press: Press) {
  if press is :enter | :space | :letter { tab.focus("Different") }
  match press {
    :click => tab.click("Different")
    :enter | :space => tab.press(press.name)
    :letter => tab.press("d")
    :letter_then_moving => {
      tab.set_network(:late_reply(1s))
      tab.press("d")
      tab.focus("Same")
      wait(2s)
    }
  }
}

type Turn = saved | taken_back | corrected | refused(closing_key: Text) | asked_again

test "however a question came to be on her screen, Space and Enter change no answer" {
  press = each(Press.all)
  turn = each(
    Turn.saved,
    :taken_back,
    :corrected,
    :refused("enter"),
    :refused("space"),
    :refused("escape"),
    :asked_again,
  )

  play_with_two_pairs((rae, ann) => {
    tab = ann.open_tab("/match")
    if turn is :corrected { correct_to(rae, 1, entry([:knuckles], place: "Maui")) }
    if turn is :refused(_) | :asked_again { say(rae, 1, 2, :same) }
    answer_different(tab, press)
    wait(1s)
    match turn {
      :saved | :corrected => {}
      :taken_back => {
        tab.press("u")
        tab.click("Take back “Unsure” for S-3 and S-4")
      }
      :refused(key) => tab.press(key)
      :asked_again => {
        withdraw_answers(rae, [1])
        tab.hide()
        tab.show()
        tab.press("enter")
      }
    }

    (asked, before) = (shown_pair(tab), saved_answers(rae))
    press_slowly(tab, ["space", "enter", "space"])
    expect asked.size == 2 and shown_pair(tab) == asked and saved_answers(rae) == before
    expect tab.count(css("dialog")) == 0
  })
}

test "nor does a second Enter when she has signed in again" {
  play_with_two_pairs((rae, ann) => {
    tab = ann.open_tab("/match")
    tab.focus("Same")
    _ = ann.post("/_calls/sign_out", "")
    if each(false, true) {
      tab.click("Same")
    } else {
      tab.hide()
      tab.show()
    }

    tab.type("Email", "ann@example.com")
    tab.type("Password", "a-password")
    press_slowly(tab, ["enter", "enter"])
    expect shown_pair(tab) == ["S-1", "S-2"] and tab.count(css("dialog")) == 0
    expect saved_answers(rae).is_empty()
  })
}

test "Space scrolls down the pair that follows a click" {
  play_with_two_pairs((_, ann) => {
    tab = ann.open_tab("/match")
    tab.resize(1000, 400)
    tab.click("Same")
    top = tab.bounding_box(css("h1")).y
    tab.press("space")
    expect becomes_true(2s, () => tab.bounding_box(css("h1")).y < top)
  })
}
