// The whole server, beside the plain model in model.tests.
import calls { Seen }
import extra/data_table { Query }
import server/scenarios { TestClient, kill, move_clock, start }
import ../share/whales { Verdict }
import ./animals
import ./answers
import ./disputes
import ./evidence { Evidence, Link }
import ./helpers {
  answer_next, answering, confirming_call, correct_to, entry, give_nickname, invited, joined,
  next_pair, remove_sightings, same_whale_call, saved_answers, say, signed_in,
}
import ./model { Appearance, Claimed, Few, Model, Who }
import ./overview { Totals }
import ./scenes { play, play_with_look_alikes }
import ./sessions
import ./sightings { Entry }
import ./state { Nickname, Place }
import ./withdrawals { Split }
import ./weak_links

// Most of these are similar, so that volunteers' answers form long chains.
const appearances: List<Appearance> = [
  Appearance { side: :left, markings: [:knuckles] },
  Appearance { side: :left, markings: [:knuckles, :diatoms] },
  Appearance { side: :right, markings: [:knuckles] },
  Appearance { side: :left, markings: [:knuckles, :barnacles, :diatoms] },
  Appearance { side: :right, markings: [:knuckles, :diatoms] },
  Appearance { side: :flukes, markings: [:dark_spots] },
]

type Kind = Int where 0 <= it < 6

// A `Few` picks one of the sightings, and a u8 counts back from the latest answer.
type Step =
  | answer_next(Who, Verdict)
  | withdraw([u8; 3])
  | withdraw_one(u8)
  | withdraw_as_sam(u8)
  | take_back(u8)
  | take_back_as(Who, u8)
  | dismiss_disputes
  | confirm(Few)
  | same_whale([Few; 4])
  | correct(Few, Kind)
  | remove(Few)
  | remove_two(Few, Few)
  | rename(Few, Few)
  | enter(Kind)
  | wait_six_minutes
  | restart

// Answers come four at a time, so that they outnumber withdrawals.
data Round { answers: [(Who, Few, Few, Verdict); 4], step: Step }

// The server, through a client for each of `Who` and for a second researcher, and the model.
data Both { clients: List<TestClient>, sam: TestClient, model: Model = Model {} }

fn Both.new() -> Both {
  Both {
    clients: [joined("ann"), joined("bo"), signed_in("admin")],
    sam: invited("sam", :researcher).0,
  }
}

fn Both.client(self, who: Who) -> TestClient { @clients[Int(who)] }

fn who_is(name: Str) -> Who {
  if name == "Admin" { :rae } else { Who.from_name(name) else never }
}

fn entry_for(appearance: Appearance, place: Place = "Sitka Sound") -> Entry {
  entry(appearance.markings, place: place, side: appearance.side)
}

fn Both.enter(edit self, appearance: Appearance) {
  number = @client(:rae).send(Server.sightings.add(entry_for(appearance)))
  expect not @model.sightings.has(number)
    and not @model.record.any(it => it.claimed.is_about(number))
  @model.sightings[number] = appearance

  // Each starts with a nickname of its own, so that any removal could lose one.
  @rename(number, "Whale {number}")
}

fn Both.rename(edit self, number: u32, nickname: Nickname) {
  give_nickname(@client(:rae), number, nickname)
  @model.rename(number, nickname)
}

// This leaves at least two sightings, for the answers that follow. It may name one twice.
fn Both.remove(edit self, choices: [Few]) {
  if @model.sightings.size < choices.size + 2 { return }
  numbers = choices.map(choice => @sighting(choice))
  remove_sightings(@client(:rae), numbers)
  @model.remove(numbers)
}

fn Both.sighting(self, choice: Int) -> u32 { @model.numbers()[choice % @model.sightings.size] }

fn Both.answer(edit self, who: Who, pair: (u32, u32), verdict: Verdict) {
  (first, second) = pair
  call = answering(first, second, verdict, cards_from: @client(:rae))
  if not @model.may_compare(who, pair) {
    expect @client(who).send(call) fails e and e.code == "changed_elsewhere"
    return
  }

  if not @model.may_answer(who, pair) {
    expect @client(who).send(call) fails e and e.kind is :forbidden
    return
  }

  claimed = Claimed { who, first, second, verdict }
  outcome = @client(who).send(call)
  expect (outcome is :saved(_)) == @model.answer(claimed)
  if outcome is :refused(evidence) { expect_chain_against(@model, claimed, evidence) }
}

// The chain leads from one sighting to the other by standing answers, which alone rule hers out.
fn expect_chain_against(model: Model, refused: Claimed, evidence: Evidence) {
  var reached = evidence.start.number, shown = Model { sightings: model.sightings }
  expect reached == refused.first
  for Link { answer, to } in evidence.links {
    said = model.record[answer.id - 1]
    expect said.fate == :stands and said.claimed.verdict == answer.verdict
    expect said.claimed.pair() == (min(reached, to.number), max(reached, to.number))
    shown.record.push(said)
    reached = to.number
  }

  expect reached == refused.second
  expect not shown.could_be(refused.first, refused.second, refused.verdict)
}

fn Both.withdraw(edit self, choices: [u8], is_by_rae: Bool = true) {
  standing = @model.standing_ids().reversed()
  if standing.is_empty() { return }
  ids = choices.map(choice => standing[Int(choice) % standing.size])
  before = @model.animals()
  for id in ids { @model.withdraw(id, is_by_rae) }
  after = @model.animals()

  effect = @client(:rae).send(Server.withdrawals.effect(ids))
  splits = before
    .filter(it => not after.has(it))
    .map(was => Split { animal: was[0], parts: after.filter(part => was.has(part[0])) })
  expect effect.splits == splits
  lost = ids.map(id => @model.record[id - 1].claimed).filter(it => it.verdict != :unsure)
  pairs = Set.of(lost.map(it => it.pair()))
  reopened = pairs.count(it => @model.is_open(it.0, it.1))
  expect (effect.reopened, effect.still_known) == (reopened, pairs.size - reopened)
  researcher = if is_by_rae { @client(:rae) } else { @sam }
  researcher.send(Server.withdrawals.withdraw(Seen.of(effect), ""))
}

// With nobody named, it's the answer's author who tries.
fn Both.take_back(edit self, by: Who?, choice: u8) {
  if @model.record.is_empty() { return }
  id = @model.record.size - Int(choice) % @model.record.size
  Claimed { who, first, second, .. } = copy @model.record[id - 1].claimed
  (client, call) = (@client(by else who), Server.sessions.take_back(id))
  if @model.take_back(by else who, id) {
    is_due = (@model.is_open(first, second) and @model.may_answer(who, (first, second)))
      or @model.checks_due(who).has((first, second))
    expect (client.send(call) is not none) == is_due
  } else {
    expect client.send(call) fails e and e.kind is :not_found | :forbidden | :invalid
  }
}

fn Both.confirm(edit self, choice: Int) {
  links = @model.weak_links()
  if links.is_empty() { return }
  (first, second) = links[choice % links.size].pair()
  call = confirming_call(@client(:rae), first, second)
  if @model.may_answer(:rae, (first, second)) and not @model.was_doubted_within(:rae, first) {
    @client(:rae).send(call)
    expect @model.answer(Claimed { who: :rae, first, second, verdict: :same })
  } else {
    expect @client(:rae).send(call) fails e and e.kind is :forbidden
  }
}

// This may name a sighting twice.
fn Both.use_same_whale(edit self, choices: [Few]) {
  numbers = choices.map(choice => @sighting(choice))
  if Set.of(numbers).size < 2 { return }
  (rae, count) = (@client(:rae), @model.use_same_whale(numbers))
  outcome = rae.send(same_whale_call(rae, numbers)) catch e {
    expect e.kind is :forbidden and count is none and @model.is_barred_among(:rae, numbers)
    return
  }

  match outcome {
    :one_animal(animal, matches) => {
      expect count == matches and animal == @model.animal_with(numbers[0])[0]
    }
    :refused(evidence) => {
      (first, second) = (evidence.start.number, evidence.links.last()?.to.number else never)
      expect count is none and numbers.has(first) and numbers.has(second)
      claimed = Claimed { who: :rae, first, second, verdict: :same }
      expect_chain_against(@model, claimed, evidence)
      if @model.may_answer(:rae, (first, second)) { expect not @model.answer(claimed) }
    }
  }
}

fn Both.take(edit self, step: Step) {
  rae = @client(:rae)
  match step {
    :answer_next(who, verdict) => if next_pair(@client(who)) is some(pair) {
      @answer(who, pair, verdict)
    }
    :withdraw(choices) => @withdraw(choices)
    :withdraw_one(choice) => @withdraw([choice])
    :withdraw_as_sam(choice) => @withdraw([choice], is_by_rae: false)
    :take_back(choice) => @take_back(none, choice)
    :take_back_as(who, choice) => @take_back(who, choice)
    :dismiss_disputes => {
      for it in rae.send(Server.disputes.list(1)).listed {
        rae.send(Server.disputes.dismiss(Seen.of(it)))
        @model.dismiss(who_is(it.author), (it.first, it.second))
      }
    }
    :confirm(choice) => @confirm(choice)
    :same_whale(choices) => @use_same_whale(choices)
    :correct(choice, kind) => {
      correct_to(rae, @sighting(choice), entry_for(appearances[kind], place: "Maui"))
      @model.change(@sighting(choice), appearances[kind])
    }
    :remove(choice) => @remove([choice])
    :remove_two(one, other) => @remove([one, other])
    :rename(choice, name) => @rename(@sighting(choice), if name == 0 { "" } else { "Whale {name}" })
    :enter(kind) => if @model.sightings.size < 5 { @enter(appearances[kind]) }
    :wait_six_minutes => {
      move_clock(6m)
      @model.minute += 6
    }
    :restart => {
      kill()
      start([])
    }
  }
}

fn Both.expect_to_agree(self) {
  (rae, model) = (@client(:rae), @model)
  for number in model.numbers() {
    history = rae.send(Server.animals.history(number))
    expect history.sightings.map(card => card.number) == model.animal_with(number)
    expect history.animal.number == model.animal_with(number)[0]
    expect history.animal.nicknames.sorted() == model.nicknames_of(number)
    expect history.status == model.status_of(number)
    flagged = history.weak_links.map(id => model.record[id - 1].claimed)
    weak = model.weak_links().filter(it => model.animal_with(number).has(it.first))
    expect flagged.size == weak.size and weak.all(it => flagged.has(it))
    if history.status == :confirmed {
      expect Who.all.all(who => model.without(who).animal_with(number) == model.animal_with(number))
    }
  }

  for who in Who.all {
    line = model.first_in_line(who)
    expect if next_pair(@client(who)) is some(asked) { line.has(asked) } else { line.is_empty() }
  }

  listed = rae.send(Server.answers.list(Query { sort: "at", page_size: 100 })).rows
  expect listed.map(it => (it.first, it.second, it.verdict, it.status == :standing))
    == model.record.map(it => {
      (it.claimed.first, it.claimed.second, it.claimed.verdict, it.fate == :stands)
    })

  weak_pairs = rae.send(Server.weak_links.list(Query {})).rows.map(it => (it.first, it.second))
  expect weak_pairs
    == model.weak_links().map(it => it.pair()).sorted_by(it => (model.share(it.0, it.1), it))
  expect rae.send(Server.disputes.list(1)).count == model.disputes().size
  expect @client(:ann).send(Server.overview.totals()) == totals_of(model)
}

fn totals_of(model: Model) -> Totals {
  (similar, animals) = (model.similar_pairs(), model.animals())
  judged = model.standing().filter(it => it.verdict != :unsure).map(it => it.pair())
  Totals {
    sightings: model.sightings.size,
    animals: animals.size,
    resighted_animals: animals.count(it => it.size > 1),
    weak_links: model.weak_links().size,
    answered_pairs: similar.count(it => judged.has(it)),
    skipped_pairs: similar.count(it => not judged.has(it) and not model.is_open(it.0, it.1)),
    open_pairs: similar.count(it => model.is_open(it.0, it.1)),
  }
}

test "the catalog and the questions always follow from the answers that stand" (
  kinds: [Kind; 5],
  rounds: [Round; 8],
) with scenarios {
  set_time_limit(5m)
  are_all_alike = each(true, false)
  play(() => {
    var both = Both()
    for kind in kinds {
      both.enter(appearances[if are_all_alike { 0 } else { kind }])
    }

    for Round { answers, step } in rounds {
      for (who, choice, offset, verdict) in answers {
        // The offset makes every answer name two sightings.
        one = both.sighting(choice)
        other = both.sighting(choice + 1 + Int(offset) % (both.model.sightings.size - 1))
        both.answer(who, (min(one, other), max(one, other)), verdict)
      }

      both.take(step)
      both.expect_to_agree()
    }
  })
}

// Above, most pairs are soon settled. Here the answers are few, and some of Rae's are doubted.
test "\"Same whale\" does what matching the sightings one at a time would" (
  answers: [(Who, Few, Few, Verdict, Bool); 4],
  selections: [[Few; 4]; 2],
) with scenarios {
  set_time_limit(5m)
  play(() => {
    var both = Both()
    for _ in 0..5 { both.enter(appearances[0]) }
    for (who, one, other, verdict, is_doubted) in answers {
      if one == other { continue }
      both.answer(who, (min(one, other) + 1, max(one, other) + 1), verdict)
      if is_doubted { both.withdraw([0], is_by_rae: false) }
    }

    for choices in selections {
      both.use_same_whale(choices)
      both.expect_to_agree()
    }
  })
}

test "an answer is saved once, even if the server crashes or its disk fails" with scenarios {
  play_with_look_alikes(2, rae => {
    same_call = joined("ann").with_header("idempotency-key", "first-answer")
    _ = simulate(() => same_call.post_call(answering(1, 2, :same)))
    say(same_call, 1, 2, :same)
    expect saved_answers(rae).size == 1
  })
}
