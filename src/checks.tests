// Which checks are due to whom, and in what order.
import tasks
import server/scenarios
import ../share/whales { Marking, Side, Verdict }
import ./helpers {
  answer_next, answering, correct_to, dismiss_all, entry, joined, next_pair, say, signed_in,
  weak_link_count, withdraw_answers,
}
import ./scenes { play, play_with_look_alikes, play_with_refusal }
import ./sessions
import ./sightings

with scenarios

test "every third question is a check, counting the answers that were withdrawn" {
  play_with_look_alikes(12, rae => {
    (ann, bo) = (joined("ann"), joined("bo"))
    matched = [(u32(1), u32(2)), (3, 4), (5, 6), (7, 8)]
    for (first, second) in matched { say(ann, first, second, :same) }
    var turns = List<Int>()
    for turn in 0..9 {
      (first, second) = next_pair(bo) else panic("there are plenty of pairs")
      if matched.has((first, second)) { turns.push(turn) }
      say(bo, first, second, :unsure)
      if turn == 0 { withdraw_answers(rae, [5]) }
      if turn == 3 { _ = bo.send(Server.sessions.take_back(8)) }
    }

    expect turns == [2, 5, 8]
  })
}

test "a refused answer isn't counted, so the next question is a check too" {
  play_with_look_alikes(6, _ => {
    (ann, bo) = (joined("ann"), joined("bo"))
    say(ann, 1, 2, :same)
    say(ann, 3, 4, :same)
    say(bo, 1, 5, :unsure)
    say(bo, 1, 6, :unsure)
    first_check = next_pair(bo)
    answer_next(bo)
    expect [first_check, next_pair(bo)].filter_map(it => it).sorted() == [(1, 2), (3, 4)]
    answer_next(bo)
    expect next_pair(bo) is some(it) and it != (1, 2) and it != (3, 4)
  })
}

test "the check with the lowest share comes first, even by less than a percent" {
  counts = each([10, 9, 11, 10], [11, 10, 10, 9])
  play(() => {
    rae = signed_in("admin")
    for i, count in counts {
      side = if i < 2 { Side.left } else { :right }
      _ = rae.send(Server.sightings.add(entry(side.checklist()[..count], side: side)))
    }

    say(rae, 1, 2, :same, cards_from: rae)
    say(rae, 3, 4, :same, cards_from: rae)
    for name in ["ann", "bo", "cy"] {
      expect next_pair(joined(name)) == if counts[0] == 10 { (1, 2) } else { (3, 4) }
    }
  })
}

test "a check that she disputed isn't put to her again, even if she came round for a moment" {
  play_with_refusal((_, bo) => {
    say(bo, 1, 2, each(:same, :unsure))
    expect bo.send(Server.sessions.take_back(2)) is none and next_pair(bo) is none
    expect next_pair(joined("cy")) == (1, 2)
  })
}

test "it's put to her again once a sighting's markings have changed, but not its place" {
  (number, markings) = (each(u32(1), 2), [Marking.knuckles, :diatoms])
  play_with_refusal((rae, bo) => {
    if each(false, true) { dismiss_all(rae) }
    correct_to(rae, number, entry([:knuckles], place: "Maui"))
    expect next_pair(bo) is none
    correct_to(rae, number, entry(markings))
    say(rae, 1, 2, :same, cards_from: rae)
    expect next_pair(bo) == (1, 2)
  })
}

test "a dispute about another of the animal's pairs holds no check back" {
  play_with_look_alikes(3, rae => {
    bo = joined("bo")
    say(rae, 1, 2, :same)
    say(rae, 2, 3, :same)
    expect bo.send(answering(1, 3, :different)) is :refused(_)
    expect next_pair(bo) is some((1, 2) | (2, 3))
  })
}

test "nor does a refused \"same\", once its pair has been matched" {
  play_with_look_alikes(2, rae => {
    bo = joined("bo")
    say(rae, 1, 2, :different)
    expect bo.send(answering(1, 2, :same)) is :refused(_)
    withdraw_answers(rae, [1])
    say(rae, 1, 2, :same)
    expect next_pair(bo) == (1, 2)
  })
}

test "she checks nothing in an animal that she was doubted within, unless she was only unsure" {
  verdict = each(Verdict.same, :different, :unsure)
  play_with_look_alikes(3, rae => {
    ann = joined("ann")
    say(ann, 2, 3, verdict)
    withdraw_answers(rae, [1])
    say(rae, 1, 2, :same)
    say(rae, 1, 3, :same)
    expect (next_pair(ann) is not none) == (verdict == :unsure)
  })
}

test "of three who answer one check at once, only the one who disagrees is refused" {
  play_with_look_alikes(2, rae => {
    say(rae, 1, 2, :same)
    people = [joined("ann"), joined("bo"), joined("cy")]
    simulate(only: [], () => {
      outcomes = tasks.map_index(3, i => people[i].send(answering(1, 2, Verdict.all[i])))
      expect outcomes.map(it => it is :refused(_)) == [false, true, false]
      expect weak_link_count(rae) == 0 and people.all(it => next_pair(it) is none)
    })
  })
}
