import tasks
import test_tabs { css }
import extra/data_table
import server/scenarios { wait }
import ../share/whales { Verdict }
import ./animals
import ./helpers {
  animal_count, answering, column, correct_to, entry, joined, next_pair, remove_sightings,
  saved_answers, say,
}
import ./overview
import ./scenes { play_with_history, play_with_look_alikes }

with scenarios, test_tabs

test "correcting the place keeps the answers, and correcting the markings withdraws them" {
  play_with_history(rae => {
    tab = rae.open_tab("/sightings/5")
    tab.click("Edit")
    tab.type("Place", "Lanai")
    tab.type("Field notes", "Photo 114")
    expect tab.count(css(".alert")) == 0
    tab.click("Save")
    expect tab.is_visible("Mar 9, 2024, Lanai")
    expect tab.texts(css(".facts dd"))
      == ["W-2", "Left side", "Knuckles on tail stock", "Photo 114", "Admin"]

    tab.click("Edit")
    tab.click("Rope scars")
    expect tab.has_text(css(".alert"), "Saving this withdraws 2 answers")
    tab.click("Save")
    expect tab.texts(css(".facts dd"))[0] == "W-5"
    tab.visit("/answers?search=s-5")
    expect column(tab, 6) == List.filled(2, "Withdrawn when Admin changed a sighting")
  })
}

test "correcting the side alone withdraws the answers about that sighting, and no others" {
  play_with_look_alikes(3, rae => {
    ann = joined("ann")
    say(ann, 1, 2, :same)
    say(ann, 1, 3, :same)
    verdict = each(Verdict.same, :unsure)
    say(ann, 2, 3, verdict)
    correct_to(rae, 2, entry([:knuckles], side: :right))
    expect saved_answers(rae)
      == ["1 same 2 (ann, withdrawn)", "1 same 3 (ann)", "2 {verdict.name} 3 (ann, withdrawn)"]
    expect rae.send(Server.animals.history(1)).sightings.map(it => it.number) == [1, 3]
    expect next_pair(ann) is none
  })
}

test "a correction doesn't overwrite another that was saved meanwhile" {
  play_with_look_alikes(1, rae => {
    was = rae.send(Server.corrections.editable(1)).entry
    correct_to(rae, 1, entry([:diatoms]))
    late = Edit.of(was, entry([:barnacles]))
    expect rae.send(Server.corrections.correct(1, late)) fails e and e.code == "changed_elsewhere"
    expect joined("ann").send(Server.corrections.correct(1, late)) fails e and e.kind is :forbidden
  })
}

test "a volunteer who was looking at the old description is shown the new one instead" {
  play_with_look_alikes(2, rae => {
    tab = joined("ann").open_tab("/match")
    correct_to(rae, 2, entry([:knuckles, :diatoms]))
    tab.click("Same")
    expect tab.is_visible("A researcher has just corrected or removed one of these sightings.")
    expect tab.texts(css(".only-here")) == ["Yellow diatom film"]
    expect rae.send(Server.overview.totals()).answered_pairs == 0
  })
}

test "a volunteer whose pair is no longer alike is told of the correction, and moves on" {
  play_with_look_alikes(2, rae => {
    tab = joined("ann").open_tab("/match")
    correct_to(rae, 2, entry([:diatoms]))
    tab.click("Same")
    expect tab.is_visible("A researcher has just corrected or removed one of these sightings.")
    expect tab.is_visible("You're all caught up")
  })
}

test "a volunteer is asked again about a sighting whose markings were corrected" {
  play_with_look_alikes(2, rae => {
    ann = joined("ann")
    say(ann, 1, 2, each(:same, :unsure))
    correct_to(rae, 2, entry([:knuckles, :diatoms]))
    expect next_pair(ann) == (1, 2)
  })
}

test "removing a sighting breaks the chain that went through it, and its number isn't reused" {
  play_with_history(rae => {
    tab = rae.open_tab("/sightings/3")
    tab.click("Remove")
    tab.click("Remove for good")
    expect tab.address() == "/sightings" and column(tab, 2) == ["S-5", "S-4", "S-2", "S-1"]
    expect animal_count(rae) == 4

    tab.click(css("thead input"))
    tab.click("Remove 4 sightings")
    tab.click("Remove for good")
    expect tab.is_visible("No sightings have been entered yet.")
    expect rae.send(Server.sightings.add(entry([:knuckles]))) == 6
  })
}

test "a sighting that's been corrected since it was shown isn't removed" {
  play_with_look_alikes(2, rae => {
    shown = rae.send(Server.sightings.list(data_table.Query {})).rows
    correct_to(rae, 1, entry([:diatoms]))
    expect rae.send(Server.corrections.remove(Seen.of(shown))) fails e
      and e.code == "changed_elsewhere"
    expect rae.send(Server.overview.totals()).sightings == 2
  })
}

test "a selected sighting that's been corrected can be removed once she has been told" {
  play_with_look_alikes(3, rae => {
    tab = rae.open_tab("/sightings")
    for row in 1..=2 { tab.click(css("tbody tr:nth-child({row}) input")) }
    correct_to(rae, 3, entry([:diatoms]))
    wait(3s)
    tab.click("Remove 2 sightings")
    tab.click("Remove for good")
    expect tab.screen().contains("this has changed since you opened it")
    expect column(tab, 2) == ["S-3", "S-2", "S-1"]

    wait(3s)
    tab.click("Remove 2 sightings")
    tab.click("Remove for good")
    expect column(tab, 2) == ["S-1"]
  })
}

test "an answer that races a correction never stands for the new markings" {
  play_with_look_alikes(2, rae => {
    (ann, was) = (joined("ann"), rae.send(Server.corrections.editable(2)).entry)
    correcting = Server.corrections.correct(2, Edit.of(was, entry([:knuckles, :diatoms])))
    simulate(only: [], () => {
      replies = tasks.map_index(2, i => {
        if i == 0 { ann.post_call(answering(1, 2, :same)) } else { rae.post_call(correcting) }
      })

      expect replies[1].status() == 200
      if replies[0].status() == 200 {
        expect saved_answers(rae) == ["1 same 2 (ann, withdrawn)"]
      } else {
        expect replies[0].contains("has just corrected") and saved_answers(rae).is_empty()
      }
    })
  })
}

test "a volunteer whose sighting has been removed is told, and moves on" {
  play_with_look_alikes(2, rae => {
    tab = joined("ann").open_tab("/match")
    remove_sightings(rae, [2])
    tab.click("Same")
    expect tab.is_visible("A researcher has just corrected or removed one of these sightings.")
    expect tab.is_visible("You're all caught up")
  })
}
