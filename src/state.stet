// What the server saves, and the rules that it follows. Rows are held in memory, and each change is
// synced to a log on disk before the reply is sent.
import time
import server/members
import server/private_rows { Private }
import server/saved_state
import server/store
import ../share/whales { Marking, Side }
import ./roles { Role }

// A form shows the message that follows each `where`.
pub type UserName = Text
  where not it.is_blank() and it.char_count() <= 100, "Enter a name of up to 100 characters."

pub type Place = Text
  where not it.is_blank() and it.char_count() <= 100, "Enter a place of up to 100 characters."

pub type Remarks = Text where it.char_count() <= 1_000, "Keep this to 1,000 characters."

// Sightings are numbered from 1, and a number is never used again.
pub type SightingNumber = u32

// All that a volunteer is shown of a sighting.
pub data Description {
  date: time.Date,
  place: Place,
  side: Side,
  markings: List<Marking>,
  remarks: Remarks,
} where not markings.is_empty() and markings.all(marking => marking.shows_on(side))

pub data Sighting { description: Description, entered_by: Text }

pub type State {
  // By user id. Show these to others, and not email addresses.
  pub names: store.Table<Text, UserName> = store.Table(),
  pub sightings: store.Table<SightingNumber, Sighting> = store.Table(),
  pub last_sighting: SightingNumber = 0,

  // These may give away just where a whale can be found, so only researchers can read them.
  pub field_notes: store.Table<SightingNumber, Private<Remarks>> = store.Table(),
}

pub State is store.Tables

pub const database = saved_state.Database<State>.new()

// Users sign in with an email address that they've shown is theirs. Their session is in a cookie.
pub const store_options: saved_state.Options = saved_state.Options {
  members: members.Options {
    token_transport: :cookie,
    names: :confirmed_emails,
    // So that an admin who leaves can be removed by another. Any admin can then demote or disable
    // the rest, so say that in your README.
    top_role: Role.admin.rank(),
  },
}

pub State is saved_state.Stored {
  keeps_members = true
  keeps_jobs = true
  staff_role = Role.researcher.rank()  // The lowest rank for an export that takes `Staff`.

  // This runs after every change, whichever mutation, job or sign-up made it. If a rule is broken,
  // nothing is saved.
  fn rules(before: State, after: State, edit tx: saved_state.Tx) {
    State { names, sightings, last_sighting, field_notes } = after
    is_researcher = tx.role >= Role.researcher.rank()

    only_own_name = names.all_changes(before.names, (member_id, _, _) => member_id == tx.user_id)
    tx.guard_rule("only a researcher can set someone else's name", only_own_name or is_researcher)

    only_researchers = sightings.all_changes(before.sightings, (_, _, _) => is_researcher)
      and field_notes.all_changes(before.field_notes, (_, _, _) => is_researcher)
    tx.guard_rule("only a researcher changes a sighting", only_researchers)

    numbers_are_new = last_sighting >= before.last_sighting
      and sightings.all_changes(before.sightings, (number, old_sighting, _) => {
        old_sighting is not none or before.last_sighting < number <= last_sighting
      })

    tx.guard_rule("a sighting's number is never used again", numbers_are_new)

    has_happened = sightings.all_new_values(
      before.sightings,
      sighting => sighting.description.date,
      date => has_begun(date, tx.now),
    )
    tx.guard_rule("no sighting is dated in the future", has_happened)
  }
}

// Whether this day has begun anywhere on Earth. The first time zone is 14 hours ahead of UTC.
pub fn has_begun(date: time.Date, now: Moment) -> Bool { date <= time.date(now + 14h) }
