import tasks
import server/scenarios { TestClient }
import ../share/whales { Verdict }
import ./helpers {
  answering, correct_to, entry, invited, joined, same_whale_call, saved_answers, say,
  withdraw_answers,
}
import ./scenes { play_with_look_alikes }
import ./sessions
import ./animals

with scenarios

fn disputed(researcher: TestClient) -> List<Text> {
  listed = researcher.send(Server.disputes.list(1)).listed
  listed.map(it => "{it.first} {it.verdict.name} {it.second} ({it.author})")
}

test "the lowest is matched with the first that's selected of each other animal" {
  play_with_look_alikes(6, rae => {
    ann = joined("ann")
    say(ann, 1, 5, :same)
    say(ann, 3, 4, :same)
    expect rae.send(same_whale_call(rae, [5, 4, 2, 3, 5])) == :one_animal(1, 2)
    expect saved_answers(rae)[2..] == ["2 same 3 (Admin)", "2 same 5 (Admin)"]
    expect rae.send(Server.animals.history(1)).sightings.map(it => it.number) == [1, 2, 3, 4, 5]

    // Of the ten pairs, Ann answered two and Rae two.
    tally = rae.send(Server.sessions.tally())
    expect tally.verdicts == [:same, :same] and tally.spared == 6
    expect rae.send(same_whale_call(rae, [4, 5])) == :one_animal(1, 0)
      and saved_answers(rae).size == 4
  })
}

test "it takes two different sightings" {
  numbers: List<u32> = each([], [1], [1, 1])
  play_with_look_alikes(2, rae => {
    expect rae.send(same_whale_call(rae, numbers)) fails e and e.kind is :invalid
  })
}

test "a \"different\" between any two of the animals refuses it, by answers that already stood" {
  play_with_look_alikes(5, rae => {
    say(joined("ann"), 3, 5, :same)
    say(joined("bo"), 4, 5, :different)
    :refused(shown) = rae.send(same_whale_call(rae, [1, 2, 3, 4])) else panic("it was saved")
    expect shown.start.number == 3
    expect shown.links.map(it => (it.answer.author, it.to.number)) == [("ann", 5), ("bo", 4)]
    expect saved_answers(rae) == ["3 same 5 (ann)", "4 different 5 (bo)"]
    expect disputed(rae) == ["3 same 4 (Admin)"]
  })
}

test "she's shown her own \"different\", but doesn't dispute it" {
  play_with_look_alikes(3, rae => {
    say(rae, 2, 3, :different)
    expect rae.send(same_whale_call(rae, [1, 2, 3])) is :refused(shown) and shown.links.size == 1
    expect saved_answers(rae) == ["2 different 3 (Admin)"] and disputed(rae).is_empty()
  })
}

test "a match that's saved takes the place of her dispute" {
  play_with_look_alikes(2, rae => {
    say(joined("ann"), 1, 2, :different)
    expect rae.send(same_whale_call(rae, [1, 2])) is :refused(_) and disputed(rae).size == 1
    withdraw_answers(rae, [1])
    expect rae.send(same_whale_call(rae, [1, 2])) == :one_animal(1, 1)

    // It would be listed again now, had it been kept.
    withdraw_answers(rae, [2])
    say(joined("bo"), 1, 2, :different)
    expect disputed(rae).is_empty()
  })
}

test "her own answer for a pair that it would match stops it, until she withdraws that" {
  verdict = each(Verdict.unsure, :different)
  play_with_look_alikes(3, rae => {
    say(rae, 1, 3, verdict)
    expect rae.send(same_whale_call(rae, [1, 2, 3])) fails e
      and e.message
        == "You've already answered “{verdict.label}” for S-1 and S-3. Withdraw that answer first."
    expect saved_answers(rae) == ["1 {verdict.name} 3 (Admin)"] and disputed(rae).is_empty()
    withdraw_answers(rae, [1])
    expect rae.send(same_whale_call(rae, [1, 2, 3])) == :one_animal(1, 2)
  })
}

test "an \"unsure\" for any other pair, or someone else's, doesn't stop it" {
  play_with_look_alikes(3, rae => {
    say(rae, 2, 3, :unsure)
    say(joined("ann"), 1, 2, :unsure)
    expect rae.send(same_whale_call(rae, [1, 2, 3])) == :one_animal(1, 2)
      and saved_answers(rae).size == 4
  })
}

test "she can't join two animals that she was doubted about, even by way of a third" {
  verdict = each(Verdict.same, :different)
  play_with_look_alikes(4, rae => {
    (sam, _) = invited("sam", :researcher)
    say(sam, 2, 4, verdict)
    withdraw_answers(rae, [1])
    say(joined("ann"), 3, 4, :same)
    expect sam.send(same_whale_call(sam, [1, 2, 3])) fails e
      and e.message
        == "Your answer about the whales in S-2 and S-3 was withdrawn, so that pair is for someone else."
    expect saved_answers(rae) == ["2 {verdict.name} 4 (sam, withdrawn)", "3 same 4 (ann)"]

    // Once someone else has joined those two, she can add to their animal.
    expect rae.send(same_whale_call(rae, [2, 3])) == :one_animal(2, 1)
    expect sam.send(same_whale_call(sam, [1, 2, 3, 4])) == :one_animal(1, 1)
  })
}

test "a doubted \"unsure\" only stops it if that very pair would be matched" {
  play_with_look_alikes(3, rae => {
    (sam, _) = invited("sam", :researcher)
    say(sam, 2, 3, :unsure)
    withdraw_answers(rae, [1])
    expect sam.send(same_whale_call(sam, [2, 3])) fails e
      and e.message.ends_with("is for someone else.")
    expect sam.send(same_whale_call(sam, [1, 2, 3])) == :one_animal(1, 2)
  })
}

test "a correction stops it, even of the place alone, and of a sighting that needs no match" {
  play_with_look_alikes(3, rae => {
    say(joined("ann"), 2, 3, :same)
    call = same_whale_call(rae, [1, 2, 3])
    correct_to(rae, 3, entry([:knuckles], place: "Maui"))
    expect rae.send(call) fails e and e.code == "changed_elsewhere"
    expect saved_answers(rae) == ["2 same 3 (ann)"]
  })
}

test "of a \"Same whale\" and a \"different\" at once, exactly one is saved, and in full" {
  play_with_look_alikes(3, rae => {
    (ann, call) = (joined("ann"), same_whale_call(rae, [1, 2, 3]))
    simulate(only: [], () => {
      _ = tasks.map_index(2, i => {
        if i == 0 { rae.post_call(call) } else { ann.post_call(answering(2, 3, :different)) }
      })

      expect (saved_answers(rae), disputed(rae)) is (
        ["1 same 2 (Admin)", "1 same 3 (Admin)"],
        ["2 different 3 (ann)"],
      ) | (["2 different 3 (ann)"], ["2 same 3 (Admin)"])
    })
  })
}

test "if two researchers use it on the same sightings at once, only one's matches are saved" {
  play_with_look_alikes(3, rae => {
    (both, call) = ([copy rae, invited("sam", :researcher).0], same_whale_call(rae, [1, 2, 3]))
    simulate(only: [], () => {
      replies = tasks.map_index(2, i => both[i].send(call))
      expect replies.has(:one_animal(1, 0)) and replies.has(:one_animal(1, 2))
      name = if replies[0] == :one_animal(1, 2) { "Admin" } else { "sam" }
      expect saved_answers(rae) == ["1 same 2 ({name})", "1 same 3 ({name})"]
    })
  })
}

test "all of its matches are saved or none, and once, if the server crashes or its disk fails" {
  play_with_look_alikes(3, rae => {
    (same_call, call) =
      (rae.with_header("idempotency-key", "same-whale"), same_whale_call(rae, [1, 2, 3]))
    _ = simulate(() => same_call.post_call(call))
    expect saved_answers(rae).size is 0 | 2
    expect same_call.send(call) == :one_animal(1, 2)
    expect saved_answers(rae) == ["1 same 2 (Admin)", "1 same 3 (Admin)"]
  })
}
