import calls { Edit }
import server/access_test { Customer }
import server/request_search
import server/scenarios { Reply, TestClient, anonymous, checkpoint }
import server/two_worlds
import ./helpers {
  add_sightings, answer_next, answering, entry, id_of, invited, joined, look_alikes, mailed_code,
  reset_password, same_whale_call, say, signed_in,
}
import ./people
import ./scenes { play }
import ./sightings { Entry }
import ./reset
import ./sample
import ./corrections

// This fails if a volunteer can see or change what's another's, or use what's only for researchers.
// It finds each export by itself.
test "each route keeps users apart" with scenarios {
  set_time_limit(5m)
  access_test.run(play, set_up_users, [
    :shared("/_calls/account/join"),
    :shared("/_calls/reset/*"),
    :shared("/_calls/matching/*"),  // Everyone works on the same catalog.
    :shared("/_calls/overview/totals"),
  ])
}

// The test above lets a `:shared` route send anything. This one plays a scene twice, changing only
// a secret, and fails if any route then sends an outsider something different.
test "only researchers can tell what a volunteer's email address is" with scenarios {
  set_time_limit(5m)
  two_worlds.run(play, worlds => {
    (admin, (bo, _)) = (signed_in("admin"), invited("bo"))
    _ = worlds.secretly_either(
      owner: admin,
      outsiders: [bo, anonymous()],
      () => admin.post_call(Server.people.invite("Ann", "ann@example.com", :volunteer)),
      () => admin.post_call(Server.people.invite("Ann", "amy@example.com", :volunteer)),
    )

    // two_worlds can't guess a question or a correction by itself.
    add_sightings(admin, look_alikes(2))
    say(bo, 1, 2, :same)
    correcting = Server.corrections.correct(1, Edit.of(entry([:knuckles]), entry([:diatoms])))
    expect bo.send(correcting) fails e and e.kind is :forbidden
    expect anonymous().send(correcting) fails e and e.kind is :signed_out
    try_to_load_sample(bo)
    try_same_whale(bo, admin)
  })
}

test "a refusal names the authors of other answers, but doesn't give away their addresses"
    with scenarios {
  set_time_limit(5m)

  // The outsiders would replay Ann's own sign-in, password and all. The test above tries that
  // route.
  with_her_password: [Str] = ["POST /_calls/account/sign_in"]
  two_worlds.run(play, worlds => {
    (admin, (bo, _)) = (signed_in("admin"), invited("bo"))
    add_sightings(admin, look_alikes(2))
    _ = worlds.secretly_either(
      owner: admin,
      outsiders: [bo, anonymous()],
      () => answer_as_ann(admin, "ann"),
      () => answer_as_ann(admin, "amy"),
    )

    expect bo.send(answering(1, 2, :different)) is :refused(shown)
      and shown.links.map(it => it.answer.author) == ["Ann"]
    try_to_load_sample(bo)
    try_same_whale(bo, admin)
  }, except: with_her_password)
}

fn answer_as_ann(admin: TestClient, mailbox: Str) -> Reply {
  since = checkpoint()
  admin.send(Server.people.invite("Ann", "{mailbox}@example.com", :volunteer))
  anonymous().send(Server.reset.set_password(mailed_code(mailbox, since), "a-password"))
  signed_in(mailbox).post_call(answering(1, 2, :same))
}

// two_worlds can't make this call work by itself, once the catalog has a sighting.
fn try_to_load_sample(volunteer: TestClient) {
  expect volunteer.send(Server.sample.load()) fails e and e.kind is :forbidden
  expect anonymous().send(Server.sample.load()) fails e and e.kind is :signed_out
}

// Nor can it guess two sightings' cards.
fn try_same_whale(volunteer: TestClient, admin: TestClient) {
  call = same_whale_call(admin, [1, 2])
  expect volunteer.send(call) fails e and e.kind is :forbidden
  expect anonymous().send(call) fails e and e.kind is :signed_out
}

test "a volunteer can't tell what's in a sighting's field notes" with scenarios {
  set_time_limit(5m)
  two_worlds.run(play, worlds => {
    (admin, bo, _) = (signed_in("admin"), joined("bo"), joined("cy"))
    add_sightings(admin, look_alikes(1))
    adding = ["57.05 N", "58.40 N"].map(position => {
      Server.sightings.add(Entry { ..entry([:knuckles]), field_notes: position })
    })

    _ = worlds.secretly_either(
      owner: admin,
      outsiders: [bo, anonymous()],
      () => admin.post_call(adding[0]),
      () => admin.post_call(adding[1]),
    )

    // This is refused, so she's shown the sighting in a chain as well.
    say(admin, 1, 2, :same)
    expect bo.send(answering(1, 2, :different)) is :refused(_)
    try_to_load_sample(bo)
    try_same_whale(bo, admin)
    reset_password("cy")
  })
}

test "no request breaks a rule or makes the server panic" (seed: request_search.Seed)
    with scenarios {
  set_time_limit(10m)
  request_search.run(play, seed, set_up_users, except: [
    "POST /_calls/sample/load",  // It needs an empty catalog, which the next test starts from.
    "POST /_calls/reset/set_password",  // A search can't read mail, so reset.tests has its own.
  ])
}

test "nor does any request to an empty catalog" (seed: request_search.Seed) with scenarios {
  set_time_limit(10m)
  request_search.run(play, seed, set_up_empty, except: need_more_set_up, requests: 100)
}

fn set_up_empty(name: Str) -> Customer {
  Customer { people: [joined(name)], staff: [signed_in("admin")] }
}

// These are sent to the empty catalog too, but they needn't save anything there.
const need_more_set_up: List<Str> = [
  "POST /_calls/animals/rename",
  "POST /_calls/confirming/confirm",
  "POST /_calls/corrections/correct",
  "POST /_calls/corrections/remove",
  "POST /_calls/disputes/dismiss",
  "POST /_calls/matching/answer",
  "POST /_calls/people/set_disabled",
  "POST /_calls/people/set_role",
  "POST /_calls/people/withdraw",
  "POST /_calls/reset/set_password",
  "POST /_calls/same_whale/mark",
  "POST /_calls/sessions/take_back",
  "POST /_calls/withdrawals/withdraw",
]

const only_for_researchers: List<Text> = [
  "/_calls/animals/*",
  "/_calls/answers/list",
  "/_calls/comparing/*",
  "/_calls/confirming/*",
  "/_calls/corrections/*",
  "/_calls/disputes/*",
  "/_calls/people/*",
  "/_calls/same_whale/*",
  "/_calls/sample/*",
  "/_calls/sighting_details/*",
  "/_calls/sightings/*",
  "/_calls/weak_links/*",
  "/_calls/withdrawals/*",
  "/catalog.csv",
]

// List what a lower role may use after `except`, so that a route that's added later is refused too.
const only_for_admins = """
  /_calls/people/* except /_calls/people/list /_calls/people/invite /_calls/people/withdraw
  /_calls/people/set_disabled
  """

// This is called for each of two users, on one server. If the test can't make an export work, it
// prints a line to add here, and a release waits for that.
fn set_up_users(name: Str) -> Customer {
  (user, signed_out, admin) = (joined(name), joined("old-{name}"), signed_in("admin"))
  expect signed_out.post("/_calls/sign_out", "").status() == 204
  ((clerk, _), (leaver, leaver_id)) =
    (invited("clerk-{name}", :researcher), invited("left-{name}", :researcher))
  add_sightings(admin, look_alikes(4))
  flukes = admin.send(Server.sightings.add(entry([:dark_spots], side: :flukes)))
  _ = admin.send(same_whale_call(admin, [flukes - 3, flukes]))

  // This leaves a weak link to confirm, and a dispute to dismiss.
  say(user, flukes - 2, flukes - 1, :same)
  expect leaver.send(answering(flukes - 2, flukes - 1, :different)) is :refused(_)
  for person in [copy user, copy leaver] { answer_next(person) }
  change_accounts(admin, name)
  Customer {
    people: [user],
    staff: [copy admin, copy clerk],  // They may see every user's data.
    staff_only: only_for_researchers,
    refused: [(signed_out, "/_calls/account/my_name"), (clerk, only_for_admins)],
    leavers: [(leaver, admin.new_call(Server.people.set_disabled(leaver_id, true)))],
  }
}

// These show the tests above a request that works, for routes that they can't find one for.
fn change_accounts(admin: TestClient, name: Str) {
  admin.send(Server.people.invite("spare-{name}", "spare-{name}@example.com", :volunteer))
  admin.send(Server.people.withdraw(id_of(admin, "spare-{name}")))
  admin.send(Server.people.invite("new-{name}", "new-{name}@example.com", :volunteer))
  admin.send(Server.people.set_role(id_of(admin, "new-{name}"), :researcher))
  reset_password("old-{name}")
}
