// Every way that a scene starts. Each runs the real main on a simulated network, disk and clock.
// Where a scene is given a client, the first is Rae, a researcher whose account is called Admin.
import test_tabs { BrowserTab }
import server/members
import server/saved_state
import server/scenarios { TestClient, wait }
import ../share/whales { Verdict, pair_label }
import ./helpers {
  add_sightings, answering, column, entry, four_markings, invited, is_caught_up, joined,
  look_alikes, say, signed_in,
}
import ./main
import ./roles { Role }
import ./sightings { Entry }
import ./state { UserName, database }

// ## Any catalog

// The catalog is empty.
pub fn play(scene: fn()) {
  scenarios.run(main.main, settings: scene_settings().map(it => it[..]), scene)
}

// The catalog has these sightings, numbered from 1.
pub fn play_with(entries: [Entry], scene: fn(TestClient)) {
  play(() => {
    rae = signed_in("admin")
    add_sightings(rae, entries)
    scene(rae)
  })
}

pub fn play_with_look_alikes(count: Int, scene: fn(TestClient)) {
  play_with(look_alikes(count), scene)
}

fn scene_settings() -> List<Text> {
  [
    "ADMIN_EMAIL=admin@example.com",
    "ADMIN_PASSWORD=a-password",
    "SMTP={scenarios.mail_relay_address("smtp")}",
    "MAIL_FROM=app@example.com",
    "SITE_URL=https://app.example",
  ]
}

// ## Particular catalogs

// S-1 and S-2 are left sides with the same markings, so they're asked about before S-3 and S-4,
// which are right sides with 2 of 3 in common. The second client is Ann.
pub fn play_with_two_pairs(scene: fn(TestClient, TestClient)) {
  right_sides = [
    entry([:knuckles, :diatoms], side: :right),
    entry([:knuckles, :diatoms, :barnacles], side: :right),
  ]

  play_with(look_alikes(2) + right_sides, rae => scene(rae, joined("ann")))
}

// S-1 and S-3 to S-26 have the same three markings, and S-2 has two of them.
pub fn play_with_crowd(scene: fn(TestClient)) {
  entries = List.filled_by(26, i => entry(four_markings[..if i == 1 { 2 } else { 3 }]))
  play_with(entries, scene)
}

// Rae has matched a left side with a right one. The scene gets Sam's tab, open at their comparison.
pub fn play_with_two_sides(scene: fn(TestClient, BrowserTab)) {
  play_with([entry(four_markings), entry(four_markings, side: :right)], rae => {
    ann = joined("ann")
    (sam, _) = invited("sam", :researcher)
    say(rae, 1, 2, :same, cards_from: rae)
    expect is_caught_up(ann) and is_caught_up(sam)
    own = rae.open_tab("/compare/1/2")
    expect own.is_visible("You've already answered for this pair.") and own.count("Confirm") == 0

    tab = sam.open_tab("/weak-links")
    expect column(tab, 4) == ["4 of 4, on different sides"]
    tab.click("S-1 and S-2")
    scene(rae, tab)
  })
}

// Ann has matched 2 with 3 and 3 with 5, which weren't entered in order of time, and told 1 from 5.
pub fn play_with_history(scene: fn(TestClient)) {
  entries = [
    entry([:knuckles], date: "2023-01-05", place: "Glacier Bay"),
    entry([:knuckles, :diatoms], date: "2026-02-01", place: "Maui"),
    entry([:knuckles], date: "2021-07-04", place: "Icy Strait"),
    entry([:dark_spots], date: "2024-07-04", side: :flukes),
    entry([:knuckles], date: "2024-03-09", place: "Maui"),
  ]

  play_with(entries, rae => {
    ann = joined("ann")
    say(ann, 2, 3, :same, cards_from: rae)
    say(ann, 3, 5, :same, cards_from: rae)
    say(ann, 1, 2, :unsure, cards_from: rae)
    say(ann, 1, 5, :different, cards_from: rae)
    scene(rae)
  })
}

// W-1 is disputed, W-4 unconfirmed, W-7 confirmed and W-9 seen once. A refused "same" is listed for
// S-7 and S-9, which are in two animals.
pub fn play_with_each_status(scene: fn(TestClient)) {
  play_with_look_alikes(9, rae => {
    (ann, bo) = (joined("ann"), joined("bo"))
    for first in [u32(1), 2, 4, 5, 7] { say(ann, first, first + 1, :same) }
    for first in [u32(4), 7] { say(bo, first, first + 1, :same) }
    say(ann, 8, 9, :different)
    expect bo.send(answering(1, 3, :different)) is :refused(_)
    expect bo.send(answering(7, 9, :same)) is :refused(_)
    scene(rae)
  })
}

// Bo has matched 1 with 2, and then Ann has given answer 2, for 2 and 3. Rae has agreed with Bo, so
// no check of his match is due. The second client is Ann.
pub fn play_with_answer(verdict: Verdict, scene: fn(TestClient, TestClient)) {
  play_with_look_alikes(3, rae => {
    ann = joined("ann")
    say(joined("bo"), 1, 2, :same)
    say(ann, 2, 3, verdict)
    say(rae, 1, 2, :same)
    scene(rae, ann)
  })
}

// Ann has matched 1 with 2, and Bo has been refused for saying that they differ. The second client
// is Bo.
pub fn play_with_refusal(scene: fn(TestClient, TestClient)) {
  play_with_look_alikes(2, rae => {
    bo = joined("bo")
    say(joined("ann"), 1, 2, :same)
    expect bo.send(answering(1, 2, :different)) is :refused(_)
    scene(rae, bo)
  })
}

// Ann has matched 1 with 2 and 2 with 3. Bo has been refused for saying that 1 and 3 differ. The
// second client is Bo.
pub fn play_with_dispute(scene: fn(TestClient, TestClient)) {
  play_with_look_alikes(3, rae => {
    (ann, bo) = (joined("ann"), joined("bo"))
    say(ann, 1, 2, :same)
    say(ann, 2, 3, :same)
    for _ in 0..2 { expect bo.send(answering(1, 3, :different)) is :refused(_) }
    scene(rae, bo)
  })
}

// Ten sightings are one animal, and Bo has disputed this many of its 45 pairs. The scene is given
// their labels, with the newest first.
pub fn play_with_flood(count: Int, scene: fn(TestClient, List<Text>)) {
  play_with_look_alikes(10, rae => {
    var bo = joined("bo"), labels = List<Text>()
    for number in u32(1)..10 { say(rae, number, number + 1, :same) }
    for second in u32(2)..=10 {
      for first in u32(1)..second {
        if labels.size == count { continue }
        wait(1s)
        expect bo.send(answering(first, second, :different)) is :refused(_)
        labels.insert(0, pair_label(first, second))
      }
    }

    scene(rae, labels)
  })
}

// ## Data from an earlier release

// The server starts on data that has a researcher, `signed_in("bob")`, whose name was saved with no
// check of its characters, as an earlier release would have.
pub fn play_with_saved_name(name: Str, scene: fn()) {
  all = scene_settings() + ["BOB_EMAIL=bob@example.com", "BOB_NAME={name}"]
  scenarios.run(save_bob_and_serve, settings: all.map(it => it[..]), scene)
}

fn save_bob_and_serve() -> u8 {
  save_bob() catch e { panic("{e}") }
  main.main()
}

fn save_bob() {
  name = UserName.of(copy Str(Env.get("BOB_NAME") else never)) else never
  with saved_state.Store = database.open(state.store_options) {
    members.add_admin_from_env_with(
      "BOB_EMAIL",
      "ADMIN_PASSWORD",
      database,
      Role.researcher.rank(),
      (draft, bob) => { draft.state.names.insert(bob.id, name) },
    )
  }
}
