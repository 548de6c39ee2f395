import server/access_test { Customer }
import server/request_search
import server/scenarios { anonymous }
import server/two_worlds
import ./account { joined, signed_in }
import ./main { play }
import ./matching { add_look_alikes, answer_next, answering, say }
import ./people { invited }
import ./sightings { Entry, entry }

// This fails if a volunteer can see or change what's another's, or use what's only for researchers.
// It finds each export by itself.
test "each route keeps users apart" with scenarios {
  set_time_limit(5m)
  access_test.run(play, set_up_users, [
    :shared("/_calls/account/join"),
    :shared("/_calls/reset/*"),
    :shared("/_calls/matching/*"),  // Everyone works on the same catalog.
    :shared("/_calls/overview/totals"),
    :untested("/_calls/sample/load"),  // It needs an empty catalog, so overview.tests covers it.
  ])
}

// The test above lets a `:shared` route send anything. This one plays a scene twice, changing only
// a secret, and fails if any route then sends an outsider something different.
test "only researchers can tell what a volunteer's email address is" with scenarios {
  set_time_limit(5m)
  two_worlds.run(play, worlds => {
    (admin, (bo, _)) = (signed_in("admin"), invited("bo"))
    _ = worlds.secretly_either(
      owner: admin,
      outsiders: [bo, anonymous()],
      () => admin.post_call(Server.people.invite("Ann", "ann@example.com", :volunteer)),
      () => admin.post_call(Server.people.invite("Ann", "amy@example.com", :volunteer)),
    )
  })
}

test "a volunteer can't tell what's in a sighting's field notes" with scenarios {
  set_time_limit(5m)
  two_worlds.run(play, worlds => {
    (admin, bo) = (signed_in("admin"), joined("bo"))
    add_look_alikes(admin, 1)
    adding = ["57.05 N", "58.40 N"].map(position => {
      Server.sightings.add(Entry { ..entry([:knuckles]), field_notes: position })
    })

    _ = worlds.secretly_either(
      owner: admin,
      outsiders: [bo, anonymous()],
      () => admin.post_call(adding[0]),
      () => admin.post_call(adding[1]),
    )

    // This is refused, so she's shown the sighting in a chain as well.
    say(admin, 1, 2, :same)
    expect bo.send(answering(1, 2, :different)) is :refused(_)
  })
}

test "no request breaks a rule or makes the server panic" (seed: request_search.Seed)
    with scenarios {
  set_time_limit(10m)
  request_search.run(play, seed, set_up_users)
}

const only_for_researchers: List<Text> = [
  "/_calls/animals/*",
  "/_calls/answers/list",
  "/_calls/comparing/*",
  "/_calls/corrections/*",
  "/_calls/disputes/*",
  "/_calls/people/*",
  "/_calls/sighting_details/*",
  "/_calls/sightings/*",
  "/_calls/withdrawals/*",
  "/catalog.csv",
]

// List what a lower role may use after `except`, so that a route that's added later is refused too.
const only_for_admins = """
  /_calls/people/* except /_calls/people/list /_calls/people/invite /_calls/people/withdraw
  /_calls/people/set_disabled
  """

// This is called for each of two users, on one server. If the test can't make an export work, it
// prints a line to add here, and a release waits for that.
fn set_up_users(name: Str) -> Customer {
  (user, signed_out, admin) = (joined(name), joined("old-{name}"), signed_in("admin"))
  expect signed_out.post("/_calls/sign_out", "").status() == 204
  ((clerk, _), (leaver, leaver_id)) =
    (invited("clerk-{name}", :researcher), invited("left-{name}", :researcher))
  add_look_alikes(admin, 4)
  _ = admin.send(Server.sightings.add(entry([:dark_spots], side: :flukes)))
  for person in [copy user, copy leaver] { answer_next(person) }
  Customer {
    people: [user],
    staff: [copy admin, copy clerk],  // They may see every user's data.
    staff_only: only_for_researchers,
    refused: [(signed_out, "/_calls/account/my_name"), (clerk, only_for_admins)],
    leavers: [(leaver, admin.new_call(Server.people.set_disabled(leaver_id, true)))],
  }
}
