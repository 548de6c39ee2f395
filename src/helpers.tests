// Every helper that more than one file of tests uses, apart from the ways to start a scene, which
// are in scenes.tests. A helper that only one file needs stays there.
import calls { Edit, ExportCall, Seen }
import csv
import test_tabs { BrowserTab, css }
import time
import extra/data_table { Query }
import server/scenarios {
  Checkpoint, Reply, TestClient, anonymous, as_user, becomes_true, checkpoint, last_as_reply,
}
import ../share/joining { anyone_may_join }
import ../share/looks { Look, are_similar }
import ../share/whales { AnimalStatus, Marking, Side, Verdict }
import ./account
import ./animals
import ./answers
import ./comparing
import ./confirming
import ./corrections
import ./disputes
import ./grouping { Grouping }
import ./judgments { Judgment }
import ./matching { Question }
import ./overview
import ./pairs { Pair }
import ./people
import ./recording { Outcome }
import ./reset
import ./roles { Role }
import ./same_whale { SameWhaleOutcome }
import ./sighting_details
import ./sightings { Card, Entry }
import ./state { Nickname, Place, Reason }
import ./withdrawals

// ## People

// `Server.FILE.NAME(…)` makes the call that the page would. A client's `send` sends it and returns
// the result, or fails as it would on the page. `post_call` returns the whole reply.
pub fn joined(name: Str) -> TestClient {
  if not anyone_may_join { return invited(name).0 }
  since = checkpoint()
  _ = post_join(name, none)
  as_user(name).with_login(post_join(name, mailed_code(name, since)))
}

pub fn post_join(name: Str, code: Text?) -> Reply {
  anonymous().post_call(Server.account.join(name, "{name}@example.com", "a-password", code))
}

// The settings in `play` add an admin, who is `signed_in("admin")`.
pub fn signed_in(name: Str) -> TestClient {
  signing_in = Server.account.sign_in("{name}@example.com", "a-password")
  as_user(name).with_login(anonymous().post_call(signing_in))
}

// Returns someone whom the admin has invited, and their account's id.
pub fn invited(name: Str, role: Role = :volunteer) -> (TestClient, Text) {
  (admin, since) = (signed_in("admin"), checkpoint())
  admin.send(Server.people.invite(name, "{name}@example.com", role))
  anonymous().send(Server.reset.set_password(mailed_code(name, since), "a-password"))
  (signed_in(name), id_of(admin, name))
}

pub fn id_of(staff: TestClient, name: Str) -> Text {
  everyone = staff.send(Server.people.list())
  copy (everyone.first_where(it => it.email == "{name}@example.com") else panic("not listed")).id
}

// Returns the code in the newest mail to them, which starts with that or with a link that ends in
// it.
pub fn mailed_code(name: Str, since: Checkpoint) -> Text {
  code_mailed_to("{name.lower_ascii()}@example.com", since)
}

pub fn code_mailed_to(email: Str, since: Checkpoint) -> Text {
  to_them: Text = "MAIL {email}"
  expect becomes_true(20s, () => not since.outgoing_calls(to_them).is_empty())
  line = copy last_as_reply(since.outgoing_calls(to_them)).body.lines()[0]
  Text(line.cut('#').1 else line)
}

pub fn ask_for_link(name: Str) -> Text {
  since = checkpoint()
  anonymous().send(Server.reset.send_link("{name}@example.com"))
  mailed_code(name, since)
}

pub fn reset_password(name: Str) {
  anonymous().send(Server.reset.set_password(ask_for_link(name), "a-password"))
}

pub fn sign_in_by_form(tab: BrowserTab, name: Str, password: Str) {
  tab.type("Email", "{name}@example.com")
  tab.type("Password", password)
  tab.click("Sign in")
}

// ## Changing sightings

pub const four_markings: List<Marking> = [:knuckles, :barnacles, :diatoms, :rope_scars]

pub fn entry(
  markings: List<Marking>,
  date: Str = "2026-07-01",
  place: Place = "Sitka Sound",
  side: Side = :left,
) -> Entry {
  Entry { date: day(date), place, side, markings }
}

fn day(text: Str) -> time.Date { time.Date.parse(text) else panic("that isn't a date") }

// Sightings that are all exactly alike.
pub fn look_alikes(count: Int) -> List<Entry> { List.filled(count, entry([:knuckles])) }

pub fn add_sightings(researcher: TestClient, entries: [Entry]) {
  for typed in entries { _ = researcher.send(Server.sightings.add(typed)) }
}

pub fn correct_to(researcher: TestClient, number: u32, typed: Entry) {
  was = researcher.send(Server.corrections.editable(number)).entry
  _ = researcher.send(Server.corrections.correct(number, Edit.of(was, typed)))
}

// Removes them in one call.
pub fn remove_sightings(researcher: TestClient, numbers: [u32]) {
  researcher.send(Server.corrections.remove(Seen.of(numbers.map(it => read_card(researcher, it)))))
}

pub fn give_nickname(researcher: TestClient, number: u32, nickname: Nickname) {
  seen = Seen.of(researcher.send(Server.animals.history(number)).animal)
  researcher.send(Server.animals.rename(seen, nickname))
}

// ## Answering and withdrawing

// Gives an answer that has to be saved.
pub fn say(
  person: TestClient,
  first: u32,
  second: u32,
  verdict: Verdict,
  cards_from: TestClient? = none,
) {
  expect person.send(answering(first, second, verdict, cards_from)) is :saved(_)
}

// The call that answers for two sightings. It has to carry their cards, so unless they're
// `look_alikes`, pass a researcher who can read those.
pub fn answering(
  first: u32,
  second: u32,
  verdict: Verdict,
  cards_from: TestClient? = none,
) -> ExportCall<Outcome> {
  cards = [first, second].map(number => match cards_from {
    some(researcher) => read_card(researcher, number)
    none => look_alike_card(number)
  })

  Server.matching.answer(Seen.of(Question { first: cards[0], second: cards[1] }), verdict)
}

fn look_alike_card(number: u32) -> Card {
  Entry { date, place, side, markings, remarks, .. } = entry([:knuckles])
  Card { number, date, place, side, markings, remarks }
}

// Answers "different" for her next pair, whether or not that's refused.
pub fn answer_next(person: TestClient) {
  question = person.send(Server.matching.next()) else panic("there's no pair left")
  _ = person.send(Server.matching.answer(Seen.of(question), :different))
}

// The call that Confirm would make, if the pair's comparison were opened now.
pub fn confirming_call(researcher: TestClient, first: u32, second: u32) -> ExportCall<()> {
  link = researcher.send(Server.comparing.compare(first, second)).weak_link
    else panic("that isn't a weak link")
  Server.confirming.confirm(Seen.of(link.answer))
}

// The call that accepting would make, if the dialog were opened now for these sightings.
pub fn same_whale_call(researcher: TestClient, numbers: [u32]) -> ExportCall<SameWhaleOutcome> {
  cards = numbers.map(it => read_card(researcher, it))
  Server.same_whale.mark(Seen.of(cards))
}

pub fn withdraw_answers(researcher: TestClient, ids: List<Int>, reason: Reason = "") {
  seen = researcher.send(Server.withdrawals.effect(ids))
  researcher.send(Server.withdrawals.withdraw(Seen.of(seen), reason))
}

pub fn dismiss_all(rae: TestClient) {
  for it in rae.send(Server.disputes.list(1)).listed {
    rae.send(Server.disputes.dismiss(Seen.of(it)))
  }
}

// ## Reading the catalog back

pub fn read_card(researcher: TestClient, number: u32) -> Card {
  researcher.send(Server.sighting_details.of(number)).card
}

pub fn next_pair(person: TestClient) -> (u32, u32)? {
  person.send(Server.matching.next()).map(it => (it.first.number, it.second.number))
}

// Writes each answer as in "1 same 2 (ann)" or "1 same 2 (ann, withdrawn)", with the oldest first.
pub fn saved_answers(researcher: TestClient) -> List<Text> {
  listed = researcher.send(Server.answers.list(Query { sort: "at", page_size: 100 })).rows
  listed.map(it => {
    note = if it.status == :withdrawn { ", withdrawn" } else { "" }
    "{it.first} {it.verdict.name} {it.second} ({it.author}{note})"
  })
}

pub fn animal_count(person: TestClient) -> Int { person.send(Server.overview.totals()).animals }

pub fn weak_link_count(person: TestClient) -> Int {
  person.send(Server.overview.totals()).weak_links
}

pub fn status_of(researcher: TestClient, number: u32) -> AnimalStatus {
  researcher.send(Server.animals.history(number)).status
}

// The spreadsheet's last column, with its heading first.
pub fn last_column(researcher: TestClient) -> List<Text> {
  sheet = researcher.get("/catalog.csv").body.utf8() else panic("it's text")
  csv.rows(sheet, ',').map(row => row[row.size - 1])
}

// ## Reading the page

pub fn shown_pair(tab: BrowserTab) -> List<Text> {
  tab.texts(css(".pair hgroup p")).map(line => Text(line.cut_last(' ').1 else ""))
}

pub fn is_caught_up(person: TestClient) -> Bool {
  person.open_tab("/match").is_visible("You're all caught up")
}

// Returns the text of each row's cell in one column of the table. The first column is 1.
pub fn column(tab: BrowserTab, position: Int) -> List<Text> {
  tab.texts(css("tbody tr > :nth-child({position})"))
}

// Returns the names of the markings that are drawn in the sketches within this selector.
pub fn sketched(tab: BrowserTab, within: Str) -> List<Marking> {
  Marking.all.filter(it => tab.count(css("{within} [data-marking={it.name}]")) > 0)
}

// ## Plain values, for tests with no server

pub fn pair(first: u32, second: u32) -> Pair { Pair.between(first, second) else never }

pub fn same(first: u32, second: u32) -> Judgment { Judgment { first, second, is_same: true } }

pub fn different(first: u32, second: u32) -> Judgment { Judgment { first, second, is_same: false } }

// A plain list of what the server only ever counts or chooses from.
pub fn open_pairs(looks: [Look], grouping: Grouping) -> List<Pair> {
  looks.flat_map(one => {
    looks
      .filter(other => one.sighting < other.sighting and are_similar(one, other))
      .filter(other => grouping.known_same(one.sighting, other.sighting) is none)
      .map(other => pair(one.sighting, other.sighting))
  })
}
