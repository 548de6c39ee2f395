import test_tabs { BrowserTab, css }
import server/scenarios { TestClient, wait }
import ./helpers { answering, correct_to, entry, pair, say, withdraw_answers }
import ./scenes { play_with_dispute, play_with_flood }

with scenarios, test_tabs

fn dispute_count(rae: TestClient) -> Int { rae.send(Server.disputes.list(1)).count }

test "a refused answer leads a researcher to the doubtful one, and goes when that's withdrawn" {
  play_with_dispute((rae, bo) => {
    expect not bo.open_tab("/").is_visible("Worth a second look")
    tab = rae.open_tab("/")
    expect tab.texts(css(".disputes li strong")) == ["S-1 and S-3"]
    expect tab.texts(css(".disputes .badge")) == ["Different"] and tab.is_visible("bo, now")
    tab.click("Review S-1 and S-3")
    tab.click("Withdraw ann's answer for S-2 and S-3")
    tab.click("Withdraw")
    expect dispute_count(rae) == 0
    say(bo, 1, 3, :different)
  })
}

test "only a researcher can dismiss a dispute, which leaves the answers as they are" {
  play_with_dispute((rae, bo) => {
    seen = Seen.of(copy rae.send(Server.disputes.list(1)).listed[0])
    expect bo.send(Server.disputes.dismiss(seen)) fails e and e.kind is :forbidden
    rae.open_tab("/").click("Dismiss bo's answer for S-1 and S-3")
    expect dispute_count(rae) == 0
    expect bo.send(answering(1, 3, :different)) is :refused(_)
  })
}

test "a dispute that's been raised again isn't dismissed unseen" {
  play_with_dispute((rae, bo) => {
    seen = Seen.of(copy rae.send(Server.disputes.list(1)).listed[0])
    wait(1m)
    expect bo.send(answering(1, 3, :different)) is :refused(_)
    expect rae.send(Server.disputes.dismiss(seen)) fails e and e.code == "changed_elsewhere"
    expect dispute_count(rae) == 1
  })
}

test "a dispute is shown again if a later answer rules it out again" {
  play_with_dispute((rae, _) => {
    withdraw_answers(rae, [2])
    expect dispute_count(rae) == 0
    say(rae, 2, 3, :same)
    expect dispute_count(rae) == 1
  })
}

test "a dispute ends if its author comes round" {
  play_with_dispute((rae, bo) => {
    say(bo, 1, 3, :same)
    expect dispute_count(rae) == 0
  })
}

test "a dispute doesn't outlast the markings that it was about" {
  play_with_dispute((rae, _) => {
    (corrected, first, second) = each((u32(3), u32(2), u32(3)), (1, 1, 2))
    correct_to(rae, corrected, entry([:diatoms]))
    correct_to(rae, corrected, entry([:knuckles]))
    say(rae, first, second, :same)
    expect dispute_count(rae) == 0
  })
}

test "the newest dispute comes first" {
  play_with_dispute((rae, bo) => {
    wait(1m)
    expect bo.send(answering(2, 3, :different)) is :refused(_)
    tab = rae.open_tab("/")
    expect tab.texts(css(".disputes li strong")) == ["S-2 and S-3", "S-1 and S-3"]
    expect tab.has_text(css(".disputes"), "2 answers were refused")
  })
}

fn shown_disputes(tab: BrowserTab) -> List<Text> { tab.texts(css(".disputes li strong")) }

// Reads the list from the page that's shown to the last one.
fn read_to_end(tab: BrowserTab) -> List<Text> {
  var read_so_far = shown_disputes(tab)
  while tab.count("Next page") > 0 and tab.is_enabled("Next page") {
    tab.click("Next page")
    read_so_far += shown_disputes(tab)
  }

  read_so_far
}

test "a researcher reaches, reviews and dismisses the oldest of 45 disputes" {
  play_with_flood(45, (rae, labels) => {
    tab = rae.open_tab("/")
    expect read_to_end(tab).last() == "S-1 and S-2"
    tab.click("Review S-1 and S-2")
    expect tab.is_visible("S-1 and S-2 are the same whale")
    tab.back()
    tab.click("Dismiss bo's answer for S-1 and S-2")
    expect shown_disputes(tab) == labels[40..44]
    tab.visit("/")
    expect read_to_end(tab) == labels[..44]
  })
}

test "however many disputes there are, each is listed once, and any can be dismissed by itself" {
  count = each(1, 19, 20, 21, 40, 41, 45)
  play_with_flood(count, (rae, labels) => {
    tab = rae.open_tab("/")
    expect read_to_end(tab) == labels

    // If it was alone on the last page, she's left on the one before.
    tab.click("Dismiss bo's answer for {labels[count - 1]}")
    expect shown_disputes(tab).last() == labels[..count - 1].last()
    tab.visit("/")
    expect read_to_end(tab) == labels[..count - 1]
  })
}

test "an address with a page that isn't there shows the nearest one" {
  (page, from, to) =
    each((0, 0, 20), (Int.min_value(), 0, 20), (3, 20, 21), (Int.max_value(), 20, 21))
  play_with_flood(21, (rae, labels) => {
    expect shown_disputes(rae.open_tab("/?page={page}")) == labels[from..to]
  })
}

test "a refused \"different\" is remembered whatever she says next, until a sighting changes" {
  var db = State {}
  first = Answer { pair: pair(1, 2), verdict: :different, author_id: "bo", at: Moment.epoch() }
  note(edit db, first, was_refused: true)
  note(edit db, Answer { ..first, verdict: :same }, was_refused: each(false, true))
  note(edit db, Answer { ..first, verdict: :same, author_id: "cy" }, was_refused: true)
  forget_about(edit db, 3)
  expect was_different_refused(db, (1, 2, "bo")) and not was_different_refused(db, (1, 2, "cy"))
  forget_about(edit db, each(1, 2))
  expect not was_different_refused(db, (1, 2, "bo"))
}
