// No account gets a name that another has, and no name changes how the text beside it reads.
import calls { ExportCall }
import error
import tasks
import test_tabs { BrowserTab, css, open_tab }
import server/scenarios { TestClient, anonymous, checkpoint, start }
import ./account
import ./account { UserName }
import ./helpers {
  add_sightings, answering, code_mailed_to, id_of, invited, joined, look_alikes, mailed_code, say,
  signed_in, withdraw_answers,
}
import ./people
import ./reset
import ./scenes { play, play_with_saved_name }
import ./state { State }

with scenarios, test_tabs

const taken = "That name is taken. Please choose another."

// Has a code mailed, and returns the call that finishes joining with it.
fn joining(mailbox: Str, name: UserName) -> ExportCall<()> {
  (email, since) = ("{mailbox}@example.com", checkpoint())
  anonymous().send(Server.account.join(name, email, "a-password", none))
  Server.account.join(name, email, "a-password", mailed_code(mailbox, since))
}

fn inviting(mailbox: Str, name: UserName) -> ExportCall<()> {
  Server.people.invite(name, "{mailbox}@example.com", :volunteer)
}

// Sends the call, and returns whether its name was refused. It may not fail for any other reason.
fn is_refused(sender: TestClient, call: ExportCall<()>) -> Bool {
  sender.send(call) catch error {
    expect error.kind is :invalid and error.message == taken and error.field == "name"
    return true
  }

  false
}

fn all_names(staff: TestClient) -> List<Text> {
  staff.send(Server.people.list()).map(it => it.name).sorted()
}

test "names differ by more than their case and spacing" {
  expect name_key(each(" ÉVA  Lee ", "e\u{301}va lee", "Éva\u{a0}\tLee\n")) == name_key("Éva Lee")
  expect name_key(each("ÉvaLee", "Eva Lee", "Éva Leek")) != name_key("Éva Lee")
}

test "a name is refused whatever its case and spacing, even once its account is disabled" {
  play(() => {
    rae = signed_in("admin")
    anonymous().send(joining("ann", "Ann Lee"))
    if each(false, true) {
      rae.send(Server.people.set_disabled(id_of(rae, "ann"), true))
    }

    expect is_refused(anonymous(), joining("bo", " ann  LEE "))
    expect is_refused(rae, inviting("cy", "ann lee"))
    expect is_refused(anonymous(), joining("di", "admin"))
    anonymous().send(joining("ed", "Ann Leek"))
    expect all_names(rae) == ["Admin", "Ann Lee", "Ann Leek"]
  })
}

test "of two people who take one name at once, exactly one gets an account" {
  is_one_invited = each(false, true)
  play(() => {
    rae = signed_in("admin")
    senders = [anonymous(), if is_one_invited { copy rae } else { anonymous() }]
    requests = [
      joining("di", "Di"),
      if is_one_invited { inviting("dee", "Di") } else { joining("dee", "Di") },
    ]
    simulate(only: [], () => {
      refusals = tasks.map_index(2, i => is_refused(senders[i], requests[i]))
      expect refusals.count(it => it) == 1 and all_names(rae) == ["Admin", "Di"]
    })
  })
}

test "an invitation can be sent again, and holds its name until it's withdrawn" {
  play(() => {
    rae = signed_in("admin")
    codes = List.filled_by(2, _ => {
      since = checkpoint()
      rae.send(inviting("di", "Di"))
      mailed_code("di", since)
    })

    expect codes[0] != codes[1]
    expect is_refused(anonymous(), joining("dee", "Di"))
    rae.send(Server.people.withdraw(id_of(rae, "di")))
    anonymous().send(joining("dot", "Di"))
  })
}

test "an invitation that's refused for its name leaves the earlier link working" {
  play(() => {
    (rae, since) = (signed_in("admin"), checkpoint())
    rae.send(inviting("di", "Di"))
    code = mailed_code("di", since)
    expect is_refused(rae, inviting("di", "Admin"))
    anonymous().send(Server.reset.set_password(code, "a-password"))
    expect signed_in("di").send(Server.account.my_name()) == "Di"
  })
}

test "an admin who's added at startup gets the first free name" {
  play(() => {
    signed_in("admin").send(inviting("ann", "admin  3"))
    for (mailbox, name) in [("second", "Admin 2"), ("third", "Admin 4"), ("second", "Admin 2")] {
      start(["ADMIN_EMAIL={mailbox}@example.com"])
      expect signed_in(mailbox).send(Server.account.my_name()) == name
    }
  })
}

// The page puts a field's refusal just after its label.
fn is_beside_name(tab: BrowserTab, message: Str) -> Bool {
  tab.has_text(css("div:has(> label > [name=name])"), message)
}

test "someone whose name is taken is told beside it, and joins with the same form and code" {
  play(() => {
    (_, tab) = (joined("ann"), open_tab("/"))
    tab.click("Create an account")
    tab.type("Email", "bo@example.com")
    tab.type("Name", "Ann")
    tab.type("Password", "a-password")
    since = checkpoint()
    tab.click("Join")
    tab.type("Code", mailed_code("bo", since))
    for name in ["Ann", "ann", "ANN", "Admin", "admin", " Ann", "Ann "] {
      tab.type("Name", name)
      tab.click("Join")
      expect is_beside_name(tab, taken) and tab.value("Name") == name
    }

    tab.type("Name", "Ann B")
    tab.click("Join")
    expect tab.is_visible("Sign out") and signed_in("bo").send(Server.account.my_name()) == "Ann B"
  })
}

test "a researcher who invites under a taken name is told beside it, and keeps her form" {
  play(() => {
    (_, tab) = (invited("ann"), signed_in("admin").open_tab("/people"))
    tab.type("Their name", "ANN")
    tab.type("Their email", "bo@example.com")
    tab.type("Their role", "researcher")
    tab.click("Invite")
    expect is_beside_name(tab, taken)

    tab.type("Their name", "Bo")
    tab.click("Invite")
    expect row_in_people(tab, "bo@example.com") == ["Bo", "bo@example.com", "researcher, invited"]
  })
}

test "accounts that already share a name can each be given it again, but nobody else can" {
  var db = State {}
  for id in ["di", "dee"] { db.names.put(id, "Di") }
  account.give_name(edit db, each("di", "dee"), each("Di", "DI"))
  expect account.give_name(edit db, "dot", "Di") fails e and error.field_of(e) == "name"
}

// ## Names that would turn other text round

const turns_text =
  "That name has an invisible character that changes the direction of text. Please type it again."

// Returns the lines of this person's row in People.
fn row_in_people(tab: BrowserTab, email: Str) -> List<Text> {
  tab.texts(css("li:has([aria-label='Disable {email}']) > div > *"))
}

test "a stranger can't make People show someone else's address as her own" {
  play(() => {
    (office, tab) = (signed_in("admin").open_tab("/people"), open_tab("/"))
    anonymous().send(joining("am.lee", "Am Lee"))
    tab.click("Create an account")
    tab.type("Email", "gro.elpmaxe@eel.ma")
    tab.type("Name", "Am Lee \u{202e}")
    tab.type("Password", "a-password")
    since = checkpoint()
    tab.click("Join")
    tab.type("Code", code_mailed_to("gro.elpmaxe@eel.ma", since))
    tab.click("Join")
    expect is_beside_name(tab, turns_text)

    office.type("Their name", "Bo\u{2067}")
    office.type("Their email", "bo@example.com")
    office.click("Invite")
    expect is_beside_name(office, turns_text)

    tab.type("Name", "Am Lee (am.lee@example.com)")
    tab.click("Join")
    anonymous().send(joining("noa", "נועה"))
    office.click("People")
    expect row_in_people(office, "gro.elpmaxe@eel.ma")
      == ["Am Lee (am.lee@example.com)", "gro.elpmaxe@eel.ma", "volunteer"]
    expect row_in_people(office, "noa@example.com") == ["נועה", "noa@example.com", "volunteer"]
  })
}

test "an account that already has such a name works, and is shown without that character" {
  play_with_saved_name("Bob\u{202e}", () => {
    (rae, bob) = (signed_in("admin"), signed_in("bob"))
    add_sightings(rae, look_alikes(14))
    say(bob, 12, 14, :same)
    tab = rae.open_tab("/people")
    expect row_in_people(tab, "bob@example.com") == ["Bob", "bob@example.com", "researcher"]
    tab.click("Answers")
    tab.click("Withdraw Bob's answer for S-12 and S-14")
    expect tab.is_visible("Bob answered “Same” for S-12 and S-14.")
    expect is_refused(anonymous(), joining("rob", "Bob"))
  })
}

const controls = "\u{202a}\u{202b}\u{202c}\u{202d}\u{202e}\u{2066}\u{2067}\u{2068}\u{2069}"

test "each of the nine characters is refused, and its neighbors and other scripts aren't" {
  var db = State {}
  for letter in controls.chars {
    expect account.give_name(edit db, "bo", "B{letter}o") fails e and error.field_of(e) == "name"
  }

  for name in [
    "B\u{2029}o",
    "B\u{202f}u",
    "B\u{2065}o",
    "B\u{206a}o",
    "נועה",
    "ليلى",
    "مه\u{200c}لقا",
  ] {
    account.give_name(edit db, name, name)
    expect account.name_of(db, name) == name
  }
}

// Right-to-left letters need no control to pull the digits and commas beside them out of order.
const pieces = controls + "אبZ1(,\u{200f}"

test "on every screen, a name is shown with no controls, and set apart from the text beside it" (
  picks: [u8; 4],
) {
  letters = picks.map(it => pieces.char_list()[Int(it) % pieces.char_count()])
  saved = "Bob{letters.map(it => "{it}").join("")}"
  shown = "Bob{letters.filter(it => not controls.contains("{it}")).map(it => "{it}").join("")}"
  play_with_saved_name(saved, () => {
    (rae, bob) = (signed_in("admin"), signed_in("bob"))
    add_sightings(bob, look_alikes(4))
    say(rae, 3, 4, :same)
    withdraw_answers(bob, [1], "2 fins")
    say(bob, 1, 2, :same)
    say(bob, 2, 3, :same)
    say(joined("ann"), 1, 4, :unsure)
    expect bob.send(answering(1, 3, :different)) is :refused(_)
    tab = rae.open_tab("/")
    for (address, buttons) in screens_with_names() {
      tab.visit(address)
      for button in buttons { tab.click(button) }
      set_apart = tab.texts(css("bdi")).count(it => it == shown)
      expect set_apart > 0
        and set_apart == tab.texts(css("body"))[0].split_text("Bob").count(_ => true) - 1
      expect controls.char_list().all(it => not tab.received_text().contains("{it}"))
    }
  })
}

// Each has the buttons that lead on to a dialog.
fn screens_with_names() -> List<(Text, List<Text>)> {
  [
    ("/", []),
    ("/people", []),
    ("/weak-links", []),
    ("/sightings/1", []),
    ("/my-answers", []),
    ("/compare/1/3", []),
    ("/animals/1", [css(".matches li:first-child button")]),
    ("/answers", [css("thead input"), "Withdraw 3 answers"]),
  ]
}
