import tasks
import test_tabs
import server/scenarios
import ../share/whales { Verdict }
import ./helpers {
  answering, confirming_call, invited, joined, saved_answers, say, status_of, withdraw_answers,
}
import ./scenes { play_with_look_alikes }
import ./withdrawals
import ./disputes

with scenarios, test_tabs

test "only a weak link's own comparison has Confirm" {
  play_with_look_alikes(4, rae => {
    ann = joined("ann")
    say(ann, 1, 2, :same)
    say(ann, 2, 3, :same)
    say(ann, 3, 4, :different)
    say(joined("bo"), 1, 2, :same)
    tab = rae.open_tab("/compare/{each("1/2", "1/3", "3/4")}")
    expect tab.is_visible("How we know") and tab.count("Confirm") == 0
    tab.visit("/compare/3/2")
    tab.click("Confirm")
    expect tab.is_visible("Confirmed. Your “Same” has been saved.") and tab.count("Confirm") == 0
    expect status_of(rae, 3) == :confirmed
  })
}

test "confirming a disputed pair ends her own dispute, and nobody else's" {
  play_with_look_alikes(2, rae => {
    say(joined("ann"), 1, 2, :same)
    for person in [copy rae, joined("bo")] {
      expect person.send(answering(1, 2, :different)) is :refused(_)
    }

    rae.open_tab("/compare/1/2").click("Confirm")
    expect rae.send(Server.disputes.list(1)).listed.map(it => it.author) == ["bo"]
    expect saved_answers(rae).size == 2 and status_of(rae, 1) == :disputed
  })
}

test "she can't confirm a pair that she's barred from, or in an animal she was doubted within" {
  (first, verdict, reason) = each(
    (
      u32(1),
      Verdict.unsure,
      "Your answer for this pair was withdrawn, so it's for someone else now.",
    ),
    (
      3,
      :same,
      "Your answer about this whale was withdrawn, so this is for someone else to confirm.",
    ),
  )
  play_with_look_alikes(3, rae => {
    (sam, _) = invited("sam", :researcher)
    say(sam, min(first, 2), max(first, 2), verdict)
    withdraw_answers(rae, [1])
    say(rae, 1, 2, :same)
    say(rae, 1, 3, :same)
    tab = sam.open_tab("/compare/1/2")
    expect tab.is_visible(reason) and tab.count("Confirm") == 0
    expect sam.send(confirming_call(sam, 1, 2)) fails e and e.message == reason
    expect saved_answers(rae).size == 3
  })
}

test "a volunteer can't confirm" {
  play_with_look_alikes(2, rae => {
    say(rae, 1, 2, :same)
    expect joined("ann").send(confirming_call(rae, 1, 2)) fails e and e.kind is :forbidden
  })
}

test "a withdrawn match isn't confirmed, even if someone else has matched the pair since" {
  play_with_look_alikes(2, rae => {
    say(joined("ann"), 1, 2, :same)
    call = confirming_call(rae, 1, 2)
    withdraw_answers(rae, [1])
    say(joined("bo"), 1, 2, :same)
    expect rae.send(call) fails e and e.message.contains("has been withdrawn")
    expect saved_answers(rae).size == 2
  })
}

test "a match that someone has just agreed with can still be confirmed" {
  play_with_look_alikes(2, rae => {
    say(joined("ann"), 1, 2, :same)
    call = confirming_call(rae, 1, 2)
    say(joined("bo"), 1, 2, :same)
    rae.send(call)
    expect saved_answers(rae).size == 3
  })
}

test "of a confirmation and a withdrawal at once, exactly one is saved" {
  play_with_look_alikes(2, rae => {
    (sam, _) = invited("sam", :researcher)
    say(rae, 1, 2, :same)
    call = confirming_call(sam, 1, 2)
    effect = Seen.of(rae.send(Server.withdrawals.effect([1])))
    simulate(only: [], () => {
      replies = tasks.map_index(2, i => {
        if i == 0 {
          sam.post_call(call)
        } else {
          rae.post_call(Server.withdrawals.withdraw(effect, ""))
        }
      })

      is_saved = replies.map(it => it.status() < 300)
      expect is_saved[0] != is_saved[1]
      expect status_of(rae, 1) == if is_saved[0] { :confirmed } else { :seen_once }
    })
  })
}
