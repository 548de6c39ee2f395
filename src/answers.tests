import test_tabs { css }
import server/scenarios { TestClient, becomes_true }
import ./helpers {
  animal_count, column, is_caught_up, joined, remove_sightings, say, shown_pair, withdraw_answers,
}
import ./sample
import ./scenes { play_with_look_alikes }
import ./sessions
import ./sightings

with scenarios, test_tabs

test "a researcher withdraws an answer, and its author is told why" {
  play_with_look_alikes(10, rae => {
    (ann, bo) = (joined("ann"), joined("bo"))
    say(bo, 2, 10, :same)
    say(ann, 1, 2, :same)
    say(ann, 3, 4, :different)
    tab = rae.open_tab("/answers")
    expect column(tab, 2) == ["S-3 and S-4", "S-1 and S-2", "S-2 and S-10"]
    expect column(tab, 3) == ["Different", "Same", "Same"]
      and column(tab, 4) == ["ann", "ann", "bo"]

    tab.click("Withdraw ann's answer for S-1 and S-2")
    expect tab.is_visible("ann answered “Same” for S-1 and S-2.")
    expect tab.is_visible("W-1 will split into 2 animals:")
    expect tab.texts(css(".effect li")) == ["S-1", "S-2 and S-10"]
    expect tab.is_visible("1 answered pair will be open again, and so may pairs that were skipped.")
    tab.type(css("[name=reason]"), "The fins differ.")
    tab.click("Withdraw")
    note = "Withdrawn by Admin: The fins differ."
    expect column(tab, 6) == ["Standing", note, "Standing"] and tab.count(css("dialog")) == 0

    own = ann.open_tab("/my-answers")
    expect column(own, 1) == ["S-3 and S-4", "S-1 and S-2"] and column(own, 4) == ["Standing", note]
    own.visit("/my-answers?filter=status:standing")
    expect column(own, 1) == ["S-3 and S-4"]
    expect ann.open_tab("/answers").count(css("table")) == 0
    tab.visit("/answers?sort={each("author", "pair")}")
    expect column(tab, 2)[0] == "S-1 and S-2"
    tab.visit("/answers?sort=-verdict")
    expect column(tab, 3) == ["Different", "Same", "Same"]
    tab.visit("/answers?search=s-1")
    expect column(tab, 2) == ["S-1 and S-2"]
    tab.visit("/answers?filter=status:standing,verdict:same")
    expect column(tab, 2) == ["S-2 and S-10"]
  })
}

test "an answer that its own author withdraws reads as taken back, and bars nothing" {
  play_with_look_alikes(2, rae => {
    ann = joined("ann")
    say(ann, 1, 2, :same)
    _ = ann.send(Server.sessions.take_back(1))
    say(rae, 1, 2, :different)
    withdraw_answers(rae, [2], reason: "my slip")
    say(ann, 1, 2, :same)
    withdraw_answers(rae, [3], reason: "the fin")

    notes: List<Text> = [
      "Taken back by ann",
      "Taken back by Admin: my slip",
      "Withdrawn by Admin: the fin",
    ]
    expect column(rae.open_tab("/answers?sort=at"), 6) == notes
    expect column(rae.open_tab("/answers?sort=at&search=taken+back"), 6) == notes[..2]
    expect shown_pair(rae.open_tab("/match")) == ["S-1", "S-2"] and is_caught_up(ann)
  })
}

test "a search needs every word, in any case and with or without accents" {
  play_with_look_alikes(3, rae => {
    for other in u32(2)..=3 { say(rae, 1, other, :same) }
    say(rae, 2, 3, :same)
    withdraw_answers(rae, [1, 2], reason: "Zoë checked.")
    query = Query { search: "S-3 {each("ZOE", "zoë", "Chécked")}" }
    expect rae.send(Server.answers.list(query)).rows.map(it => it.id) == [2]
  })
}

test "a researcher withdraws all of one volunteer's answers at once" {
  play_with_look_alikes(4, rae => {
    (mal, bo) = (joined("mal"), joined("bo"))
    for other in u32(2)..=4 { say(mal, 1, other, :same) }
    say(bo, 1, 2, :same)
    withdraw_answers(rae, [3])
    tab = rae.open_tab("/answers?search=mal")
    tab.click(css("thead input"))
    tab.click("Withdraw 2 answers")
    expect tab.is_visible("They were given by mal.")
    expect tab.texts(css(".effect li")) == ["S-1 and S-2", "S-3"]
    expect tab.is_visible("1 pair will stay settled by other answers.")
    tab.click("Withdraw")
    expect animal_count(rae) == 3
  })
}

test "withdrawing several people's answers names them all, and counts their pair once" {
  play_with_look_alikes(2, rae => {
    for name in ["Ann", "Bo", "Cy"] { say(joined(name), 1, 2, :same) }
    tab = rae.open_tab("/answers")
    tab.click(css("thead input"))
    tab.click("Withdraw 3 answers")
    expect tab.is_visible("They were given by Cy, Bo, and Ann.")
    expect tab.is_visible("W-1 will split into 2 animals:")
    expect tab.is_visible("1 answered pair will be open again, and so may pairs that were skipped.")
  })
}

test "a researcher is told if another has withdrawn the answer that she's looking at" {
  play_with_look_alikes(2, rae => {
    say(joined("ann"), 1, 2, :same)
    tab = rae.open_tab("/answers")
    tab.click("Withdraw ann's answer for S-1 and S-2")
    withdraw_answers(rae, [1])
    expect becomes_true(5s, () => tab.is_visible("Admin has already withdrawn answer 1."))
  })
}

// The sample's answers are dated yesterday, so they're older than those with lower numbers.
fn replace_with_sample(researcher: TestClient) {
  remove_sightings(
    researcher,
    researcher.send(Server.sightings.list(Query {})).rows.map(it => it.number),
  )
  researcher.send(Server.sample.load())
}

test "today's answer is listed before the sample's" {
  play_with_look_alikes(2, rae => {
    say(rae, 1, 2, :same)
    replace_with_sample(rae)
    expect rae.send(Server.answers.list(Query {})).rows[0].id == 1
  })
}

test "the answers are in the order of whichever column is chosen" {
  (field, sign) = (each("pair", "verdict", "author", "at", "status"), each("", "-"))
  play_with_look_alikes(3, rae => {
    say(joined("bo"), 2, 3, :unsure)
    say(joined("abe"), 1, 2, :same)
    replace_with_sample(rae)
    rows = rae.send(Server.answers.list(Query { sort: "{sign}{field}", page_size: 100 })).rows
    keys = rows.map(it => match field {
      "pair" => "{Int(it.first).zero_pad(2)} {Int(it.second).zero_pad(2)}"
      "verdict" => "{Int(it.verdict)}"
      "author" => it.author.lower_ascii()
      "at" => "{it.at.ms()}"
      else => "{it.status.name}"
    })

    expect keys.size == 38
    expect keys.sorted() == if sign == "-" { keys.reversed() } else { keys }
  })
}
