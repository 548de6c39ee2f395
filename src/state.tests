// These tests break each rule in `State.rules` on purpose. The mutations never do, so nothing else
// would notice if a rule were weakened or removed.

// This is the first day of 1970, as `Moment.epoch()` is.
const today = time.date(Moment.epoch())

fn sighting_on(date: time.Date) -> Sighting {
  description = Description {
    date,
    place: "Sitka",
    side: :left,
    markings: [:knuckles],
    remarks: "",
  }

  Sighting { description, entered_by: "rae" }
}

fn answer_by(author_id: Str, first: u32, second: u32, verdict: Verdict) -> Answer {
  Answer { pair: Pair { first, second }, verdict, author_id, at: Moment.epoch() }
}

// Sightings 1 to 3 are in the catalog, and 4 has been removed. Ann says that 1 and 2 are the same,
// which Cy disputes, as she once did of 1 and 3. Two accounts are called Di, as an earlier release
// allowed.
fn sample_state() -> State {
  var sample = State { last_sighting: 4 }
  for number in u32(1)..=3 { sample.sightings.insert(number, sighting_on(today)) }
  for (id, name) in [("cy", "Cy"), ("di", "Di"), ("dee", "Di")] { sample.names.put(id, name) }
  sample.answers.insert(1, answer_by("ann", 1, 2, :same))
  dispute = Dispute { verdict: :different, at: Moment.epoch() }
  sample.disputes.insert((1, 2, "cy"), dispute)
  sample.past_disputes.insert((1, 3, "cy"), dispute)
  sample
}

// Returns the name of the rule that stops this edit, if any. Only Rae is a researcher.
fn broken_rule(user_id: Str, make_edit: fn(edit State)) -> Text? {
  role = if user_id == "rae" { Role.researcher } else { Role.volunteer }
  before = sample_state()
  var after = copy before, tx = saved_state.fake_tx(user_id, Moment.epoch(), role.rank())
  make_edit(edit after)
  saved_state.run_rules(before, after, edit tx)
  tx.broken_rule.map(error => "{error.text()}")
}

fn add_sighting(edit db: State, date: time.Date) {
  db.last_sighting += 1
  db.sightings.insert(db.last_sighting, sighting_on(date))
}

test "only a researcher can set someone else's name" {
  expect broken_rule(each("ann", "rae"), db => db.names.put("ann", "Ann")) is none
  expect broken_rule("bo", db => db.names.put("ann", "Ann"))
    == "only a researcher can set someone else's name"
}

test "no account gets a name that another has" {
  rule = "no account gets a name that another has"
  expect broken_rule("bo", db => db.names.put("bo", each("Cy", " cY ", "Di"))) == rule
  expect broken_rule("cy", db => db.names.put("cy", "Di")) == rule
  expect broken_rule("rae", db => {
    for id in ["ann", "bo"] { db.names.put(id, "Ed") }
  }) == rule

  // Those who already share one keep it.
  expect broken_rule("di", db => db.names.put("di", each("Di", "DI", "Di B"))) is none
}

test "only a researcher changes a sighting" {
  rule = "only a researcher changes a sighting"
  expect broken_rule("rae", db => add_sighting(edit db, today)) is none
  expect broken_rule("ann", db => add_sighting(edit db, today)) == rule
  expect broken_rule("ann", db => db.sightings.remove(3)) == rule
  expect broken_rule("ann", db => db.nicknames.put(3, Nicknames { names: ["Moby"] })) == rule
  expect broken_rule("ann", db => db.field_notes.put(3, Private("researchers", "Hi"))) == rule
}

test "a sighting's number is never used again" {
  rule = "a sighting's number is never used again"
  expect broken_rule("rae", db => db.sightings.put(each(4, 5), sighting_on(today))) == rule
  expect broken_rule("rae", db => db.last_sighting = 3) == rule
}

test "no sighting is dated in the future" {
  tomorrow = today.plus_days(1) else never
  expect broken_rule("rae", db => add_sighting(edit db, tomorrow))
    == "no sighting is dated in the future"
  expect has_begun(tomorrow, Moment.epoch() + 10h)
    and not has_begun(tomorrow, Moment.epoch() + 599m)
}

fn change_side(edit db: State, number: SightingNumber) {
  var sighting = db.sightings.get(number) else never
  sighting.description = Description { ..sighting.description, side: :right }
  db.sightings.put(number, sighting)
}

fn withdraw_as(edit db: State, by: Str) {
  withdrawal = Withdrawal { cause: :doubted, by, at: Moment.epoch() }
  db.answers.put(1, Answer { ..answer_by("ann", 1, 2, :same), withdrawal })
}

test "a sighting keeps its side and markings while answers about it stand" {
  rule = "a sighting keeps its side and markings while answers about it stand"
  expect broken_rule("rae", db => change_side(edit db, 3)) is none
  expect broken_rule("rae", db => change_side(edit db, 2)) == rule
  expect broken_rule("rae", db => db.sightings.remove(1)) == rule
}

test "two sightings judged different are never one animal" {
  close_the_chain = each(Verdict.same, Verdict.different)
  broken = broken_rule("bo", db => {
    db.answers.insert(2, answer_by("bo", 2, 3, :same))
    db.answers.insert(3, answer_by("bo", 1, 3, close_the_chain))
  })

  if close_the_chain == :same {
    expect broken is none
  } else {
    expect broken == "two sightings judged different are never one animal"
  }
}

test "nobody answers in someone else's name" {
  expect broken_rule("bo", db => db.answers.insert(2, answer_by("ann", 2, 3, :same)))
    == "nobody answers in someone else's name"
}

test "nobody has two standing answers for one pair" {
  var db = sample_state()
  again = answer_by("ann", 1, 2, each(:same, :unsure))
  expect db.answers.has_conflict(2, again)
  expect not db.answers.has_conflict(2, answer_by("bo", 1, 2, :same))
  withdraw_as(edit db, "ann")
  expect not db.answers.has_conflict(2, again)
}

test "an answer is about two sightings, and a volunteer's are similar" {
  expect broken_rule("rae", db => db.answers.insert(2, answer_by("rae", 3, 4, :same)))
    == "an answer is about two sightings, and a volunteer's are similar"

  var before = sample_state(), role = each(Role.volunteer, Role.researcher)
  change_side(edit before, 3)
  var after = copy before, tx = saved_state.fake_tx("bo", Moment.epoch(), role.rank())
  after.answers.insert(2, answer_by("bo", 2, 3, :same))
  saved_state.run_rules(before, after, edit tx)
  expect (tx.broken_rule is none) == (role == :researcher)
}

test "an answer is only ever withdrawn, once and by name" {
  rule = "an answer is only ever withdrawn, once and by name"
  expect broken_rule("rae", db => withdraw_as(edit db, "rae")) is none
  expect broken_rule("rae", db => withdraw_as(edit db, "ann")) == rule
  expect broken_rule("rae", db => db.answers.remove(1)) == rule
  expect broken_rule("ann", db => db.answers.put(1, answer_by("ann", 1, 2, :different))) == rule
}

test "only a researcher withdraws someone else's answer" {
  expect broken_rule("ann", db => withdraw_as(edit db, "ann")) is none
  expect broken_rule("bo", db => withdraw_as(edit db, "bo"))
    == "only a researcher withdraws someone else's answer"
}

test "a dispute is its author's, though a researcher can end it" {
  dispute = Dispute { verdict: :different, at: Moment.epoch() }
  expect broken_rule(each("cy", "rae"), db => db.disputes.remove((1, 2, "cy"))) is none
  rule = "a dispute is its author's, though a researcher can end it"
  expect broken_rule("ann", db => db.disputes.remove((1, 2, "cy"))) == rule
  expect broken_rule(each("ann", "rae"), db => db.disputes.put((1, 2, "bo"), dispute)) == rule
}

test "a volunteer only adds to the past disputes, and only her own" {
  dispute = Dispute { verdict: :different, at: Moment.epoch() }
  key: DisputeKey = (1, 2, "cy")
  expect broken_rule(each("cy", "rae"), db => db.past_disputes.put(key, dispute)) is none
  rule = "a volunteer only adds to the past disputes, and only her own"
  expect broken_rule("ann", db => db.past_disputes.put(key, dispute)) == rule
  expect broken_rule("rae", db => db.past_disputes.remove((1, 3, "cy"))) is none
  expect broken_rule("cy", db => db.past_disputes.remove((1, 3, "cy"))) == rule
}
