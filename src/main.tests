// Scenes run the real main on a simulated network, disk and clock.
import extra/data_table { Query }
import server/scenarios { TestClient, kill, start }
import ../share/whales { Verdict }
import ./animals
import ./answers
import ./grouping { Few, some_world_fits }
import ./judgments { Judgment }
import ./matching { answering, next_pair, play_with_look_alikes, say }
import ./withdrawals { withdraw_answers }
import ./account { joined, signed_in }  // signed_in is here so that stet eval has it.

// Starts the server and runs a scene.
pub fn play(scene: fn()) {
  settings: [Str] = [
    "ADMIN_EMAIL=admin@example.com",
    "ADMIN_PASSWORD=a-password",
    "SMTP={scenarios.mail_relay_address("smtp")}",
    "MAIL_FROM=app@example.com",
    "SITE_URL=https://app.example",
  ]

  scenarios.run(main, settings: settings, scene)
}

// ## The whole server, beside a plain model
// The model only remembers who said what, and finds what follows by trying every way that five
// sightings could be whales. It numbers them from 0, where the server numbers them from 1.

type Volunteer = ann | bo

// Answers come four at a time, so that they outnumber withdrawals and form long chains.
type Step = answers([(Volunteer, Few, Few, Verdict); 4]) | withdraw(u8) | restart

data Said { who: Volunteer, first: u32, second: u32, verdict: Verdict, is_withdrawn: Bool = false }

fn could_be(record: [Said], first: u32, second: u32, is_same: Bool) -> Bool {
  standing = record.filter(it => not it.is_withdrawn and it.verdict != :unsure)
  judgments = standing.map(it => Judgment {
    first: it.first,
    second: it.second,
    is_same: it.verdict == :same,
  })

  some_world_fits(judgments + [Judgment { first, second, is_same }])
}

fn has_spoken(record: [Said], who: Volunteer, first: u32, second: u32) -> Bool {
  record.any(it => it.who == who and it.first == first and it.second == second)
}

fn answer_in_both(client: TestClient, edit record: List<Said>, said: Said) {
  Said { who, first, second, verdict, .. } = said
  call = answering(first + 1, second + 1, verdict)
  if has_spoken(record, who, first, second) {
    expect client.send(call) fails e and e.kind is :forbidden
  } else if verdict == :unsure or could_be(record, first, second, verdict == :same) {
    expect client.send(call) is :saved(_)
    record.push(said)
  } else {
    expect client.send(call) is :refused(_)
  }
}

fn expect_same_animals(researcher: TestClient, record: [Said]) {
  for sighting in u32(0)..5 {
    members = [u32(0), 1, 2, 3, 4].filter(other => not could_be(record, sighting, other, false))
    history = researcher.send(Server.animals.history(sighting + 1))
    expect history.sightings.map(card => card.number - 1) == members
  }
}

fn expect_an_open_pair(client: TestClient, who: Volunteer, record: [Said]) {
  var open = List<(u32, u32)>()
  for first in u32(0)..5 {
    for second in first + 1..5 {
      is_open = could_be(record, first, second, true) and could_be(record, first, second, false)
      if is_open and not has_spoken(record, who, first, second) {
        open.push((first + 1, second + 1))
      }
    }
  }

  expect if next_pair(client) is some(asked) { open.has(asked) } else { open.is_empty() }
}

test "the catalog and the questions always follow from the answers that stand" (steps: [Step; 8])
    with scenarios {
  set_time_limit(5m)
  play_with_look_alikes(5, rae => {
    clients = [joined("ann"), joined("bo")]
    var record = List<Said>()
    for step in steps {
      match step {
        :answers(given) => for (who, one, other, verdict) in given {
          // Turning `other` into an offset makes every step name two sightings.
          partner = (one + 1 + other % 4) % 5
          said = Said { who, first: min(one, partner), second: max(one, partner), verdict }
          answer_in_both(clients[Int(who)], edit record, said)
        }
        :withdraw(choice) => if not record.is_empty() {
          position = Int(choice) % record.size
          if not record[position].is_withdrawn { withdraw_answers(rae, [position + 1]) }
          record[position].is_withdrawn = true
        }
        :restart => {
          kill()
          start([])
        }
      }

      expect_same_animals(rae, record)
      for who in Volunteer.all { expect_an_open_pair(clients[Int(who)], who, record) }
    }
  })
}

test "an answer is saved once, even if the server crashes or its disk fails" with scenarios {
  play_with_look_alikes(2, rae => {
    same_call = joined("ann").with_header("idempotency-key", "first-answer")
    _ = simulate(() => same_call.post_call(answering(1, 2, :same)))
    say(same_call, 1, 2, :same)
    expect rae.send(Server.answers.list(Query {})).total == 1
  })
}
