// These tests break each rule in `State.rules` on purpose. The mutations never do, so nothing else
// would notice if a rule were weakened or removed.

// This is the first day of 1970, as `Moment.epoch()` is.
const today = time.date(Moment.epoch())

fn sighting_on(date: time.Date) -> Sighting {
  description = Description {
    date,
    place: "Sitka",
    side: :left,
    markings: [:knuckles],
    remarks: "",
  }

  Sighting { description, entered_by: "rae" }
}

// Sightings 1 to 3 are in the catalog, and 4 has been removed.
fn sample_state() -> State {
  var sample = State { last_sighting: 4 }
  for number in u32(1)..=3 { sample.sightings.insert(number, sighting_on(today)) }
  sample
}

// Returns the name of the rule that stops this edit, if any. Only Rae is a researcher.
fn broken_rule(user_id: Str, make_edit: fn(edit State)) -> Text? {
  role = if user_id == "rae" { Role.researcher } else { Role.volunteer }
  before = sample_state()
  var after = copy before, tx = saved_state.fake_tx(user_id, Moment.epoch(), role.rank())
  make_edit(edit after)
  saved_state.run_rules(before, after, edit tx)
  tx.broken_rule.map(error => "{error.text()}")
}

fn add_sighting(edit db: State, date: time.Date) {
  db.last_sighting += 1
  db.sightings.insert(db.last_sighting, sighting_on(date))
}

test "only a researcher can set someone else's name" {
  expect broken_rule(each("ann", "rae"), db => db.names.put("ann", "Ann")) is none
  expect broken_rule("bo", db => db.names.put("ann", "Ann"))
    == "only a researcher can set someone else's name"
}

test "only a researcher changes a sighting" {
  rule = "only a researcher changes a sighting"
  expect broken_rule("rae", db => add_sighting(edit db, today)) is none
  expect broken_rule("ann", db => add_sighting(edit db, today)) == rule
  expect broken_rule("ann", db => db.sightings.remove(3)) == rule
  expect broken_rule("ann", db => db.field_notes.put(3, Private("researchers", "Hi"))) == rule
}

test "a sighting's number is never used again" {
  rule = "a sighting's number is never used again"
  expect broken_rule("rae", db => db.sightings.put(each(4, 5), sighting_on(today))) == rule
  expect broken_rule("rae", db => db.last_sighting = 3) == rule
}

test "no sighting is dated in the future" {
  tomorrow = today.plus_days(1) else never
  expect broken_rule("rae", db => add_sighting(edit db, tomorrow))
    == "no sighting is dated in the future"
  expect has_begun(tomorrow, Moment.epoch() + 10h)
    and not has_begun(tomorrow, Moment.epoch() + 599m)
}
