import tasks
import server/scenarios
import ./helpers { animal_count, answering, invited, joined, next_pair, say, withdraw_answers }
import ./scenes { play_with_look_alikes }

with scenarios

test "withdrawing a match splits the animal, unless other matches still join it" {
  play_with_look_alikes(4, rae => {
    ann = joined("ann")
    for (first, second) in [(u32(1), u32(2)), (2, 3), (1, 3), (3, 4)] {
      say(ann, first, second, :same)
    }

    expect rae.send(Server.withdrawals.effect([2]))
      == Effect { answers: [2], splits: [], still_known: 1, reopened: 0 }
    withdraw_answers(rae, [2])
    expect animal_count(ann) == 1

    split = Split { animal: 1, parts: [[1, 2], [3, 4]] }
    expect rae.send(Server.withdrawals.effect([3, 3]))
      == Effect { answers: [3], splits: [split], still_known: 0, reopened: 1 }
    withdraw_answers(rae, [3])
    expect animal_count(ann) == 2
  })
}

test "a doubted pair is asked again, but not of the volunteer who was doubted" {
  play_with_look_alikes(2, rae => {
    (ann, bo) = (joined("ann"), joined("bo"))
    say(ann, 1, 2, :different)
    expect bo.send(answering(1, 2, :same)) is :refused(_)
    withdraw_answers(rae, [1])
    expect next_pair(ann) is none and next_pair(bo) == (1, 2)
    expect ann.send(answering(1, 2, :different)) fails e and e.message.contains("was withdrawn")
    say(bo, 1, 2, :same)
  })
}

test "withdrawing several at once bars each author who was doubted, and only them" {
  play_with_look_alikes(2, rae => {
    (ann, bo) = (joined("ann"), joined("bo"))
    for person in [copy ann, copy rae, copy bo] { say(person, 1, 2, :same) }
    withdraw_answers(rae, [1, 2, 3])
    expect [ann, bo, copy rae].map(it => next_pair(it)) == [none, none, some((1, 2))]
  })
}

test "the preview counts a difference that other answers would still show" {
  play_with_look_alikes(3, rae => {
    say(rae, 1, 2, :same)
    say(rae, 1, 3, :different)
    say(rae, 2, 3, :different)
    expect rae.send(Server.withdrawals.effect([3]))
      == Effect { answers: [3], splits: [], still_known: 1, reopened: 0 }
    expect rae.send(Server.withdrawals.effect([2, 3]))
      == Effect { answers: [2, 3], splits: [], still_known: 0, reopened: 2 }
  })
}

test "a researcher who withdraws her own answer may answer again" {
  play_with_look_alikes(2, rae => {
    say(rae, 1, 2, :different)
    withdraw_answers(rae, [1])
    say(rae, 1, 2, :same)
  })
}

test "a volunteer can't withdraw an answer" {
  play_with_look_alikes(2, rae => {
    say(rae, 1, 2, :same)
    seen = Seen.of(rae.send(Server.withdrawals.effect([1])))
    expect joined("ann").send(Server.withdrawals.withdraw(seen, "")) fails e
      and e.kind is :forbidden
  })
}

test "of two withdrawals at once that would split an animal between them, one is stopped" {
  play_with_look_alikes(2, rae => {
    researchers = [copy rae, invited("sam", :researcher).0]
    for name in ["ann", "bo"] { say(joined(name), 1, 2, :same) }
    seen = [1, 2].map(id => Seen.of(rae.send(Server.withdrawals.effect([id]))))
    simulate(only: [], () => {
      replies =
        tasks.map_index(2, i => researchers[i].post_call(Server.withdrawals.withdraw(seen[i], "")))
      expect replies.count(reply => reply.contains("Please look again.")) == 1
      expect animal_count(rae) == 1
    })
  })
}

test "an answer is withdrawn only once, and a list with such an answer changes nothing" {
  play_with_look_alikes(3, rae => {
    say(rae, 1, 2, :same)
    say(rae, 2, 3, :same)
    seen = Seen.of(rae.send(Server.withdrawals.effect([1, 2])))
    withdraw_answers(rae, [2])
    expect rae.send(Server.withdrawals.withdraw(seen, "")) fails e
      and e.message == "Admin has already withdrawn answer 2."
    expect animal_count(rae) == 2
    expect rae.send(Server.withdrawals.effect([9])) fails e and e.kind is :not_found
  })
}
