// What the server saves. Rows are held in memory, and each change is synced to a log on disk before
// the reply is sent. rules.stet has the rules that every change follows, and definitions.stet has
// what the claims' words mean.
part rules, definitions, proofs/state

import time
import server/members
import server/private_rows { Private }
import server/saved_state
import server/store
import ../share/looks {
  Look, Overlap, are_similar, bits_count_markings, count_in_both, count_in_either,
}
import ../share/whales { Marking, Side, Verdict }
import ./grouping { Grouping }
import ./judgments { Judgment, all_true_in, can_add, can_all_be_true, is_true_in, whale_in }
import ./names { name_key }
import ./pairs { Pair }
import ./roles { Role }

// A form shows the message that follows each `where`.
pub type UserName = Text
  where not it.is_blank() and it.char_count() <= 100, "Enter a name of up to 100 characters."

// The index isn't unique, since accounts from before that rule may share a name.
pub data NameIndexes { name_key: store.Index<Text> }

pub NameIndexes is store.Indexes<Text, UserName> {
  fn add_keys(edit self, _user_id: Text, name: UserName) { @name_key.add(name_key(name)) }
}

pub type Place = Text
  where not it.is_blank() and it.char_count() <= 100, "Enter a place of up to 100 characters."

pub type Remarks = Text where it.char_count() <= 1_000, "Keep this to 1,000 characters."

// Sightings are numbered from 1, and a number is never used again.
pub type SightingNumber = u32

// All that a volunteer is shown of a sighting.
pub data Description {
  date: time.Date,
  place: Place,
  side: Side,
  markings: List<Marking>,
  remarks: Remarks,
} where not markings.is_empty() and markings.all(marking => marking.shows_on(side))

pub data Sighting { description: Description, entered_by: Text }

// Answers are numbered from 1, in the order that they were given.
pub type AnswerId = Int

pub type Reason = Text where it.char_count() <= 300, "Keep the reason to 300 characters."

pub type Cause = doubted | taken_back | sighting_changed

pub data Withdrawal { cause: Cause, by: Text, at: Moment, reason: Reason = "" }

pub data Answer {
  pair: Pair,
  verdict: Verdict,
  author_id: Text,
  at: Moment,
  // How many other open pairs it settled when it was given.
  spared: Int = 0,
  withdrawal: Withdrawal? = none,
}

// What an answer adds to the catalog, which is nothing if it's unsure or has been withdrawn.
pub fn Answer.judgment(self) -> Judgment? {
  claim (result is none) == (@verdict == :unsure or @withdrawal is not none)
  claim if result is some(it) {
    it.first == @pair.first and it.second == @pair.second and it.is_same == (@verdict == :same)
  }

  if @withdrawal is not none { return none }
  judgment_of(@pair, @verdict)
}

pub fn Answer.is_standing_match(self) -> Bool { @verdict == :same and @withdrawal is none }

pub fn judgment_of(pair: Pair, verdict: Verdict) -> Judgment? {
  match verdict {
    :same => Judgment { first: pair.first, second: pair.second, is_same: true }
    :different => Judgment { first: pair.first, second: pair.second, is_same: false }
    :unsure => none
  }
}

pub data AnswerIndexes {
  author: store.Index<Text>,
  standing_about: store.Index<SightingNumber>,
  // Being unique, this keeps anyone from having two standing answers for one pair.
  standing_by: store.Index<(Text, SightingNumber, SightingNumber)>,
}

pub AnswerIndexes is store.Indexes<AnswerId, Answer> {
  fn add_keys(edit self, _id: AnswerId, answer: Answer) {
    @author.add(answer.author_id)
    if answer.withdrawal is not none { return }
    @standing_about.add(answer.pair.first)
    @standing_about.add(answer.pair.second)
    @standing_by.add_unique((answer.author_id, answer.pair.first, answer.pair.second))
  }
}

// An answer that was refused. Its key is the pair's two sightings and then its author's id.
pub data Dispute { verdict: Verdict, at: Moment }
pub type DisputeKey = (SightingNumber, SightingNumber, Text)

pub type Nickname = Text where it.char_count() <= 40, "Keep the name to 40 characters."

// A sighting has several if those of removed sightings have passed to it.
pub data Nicknames { names: List<Nickname> }

pub Nicknames is store.Row {
  version = 2

  fn upgrade(take only: Nickname) -> Nicknames { Nicknames { names: [only] } }
}

pub type State {
  // By user id. Show these to others, and not email addresses.
  pub names: store.Table<Text, UserName, store.InMemory, NameIndexes> = store.Table(),
  pub sightings: store.Table<SightingNumber, Sighting> = store.Table(),
  pub last_sighting: SightingNumber = 0,
  pub answers: store.Table<AnswerId, Answer, store.InMemory, AnswerIndexes> = store.Table(),
  pub disputes: store.Table<DisputeKey, Dispute> = store.Table(),

  // A refused "different" moves here when its dispute ends, so that she isn't sent to check it
  // again.
  pub past_disputes: store.Table<DisputeKey, Dispute> = store.Table(),

  // Animals come and go as the catalog regroups, so a nickname is kept on one of the sightings.
  pub nicknames: store.Table<SightingNumber, Nicknames> = store.Table(),

  // These may give away just where a whale can be found, so only researchers can read them.
  pub field_notes: store.Table<SightingNumber, Private<Remarks>> = store.Table(),
}

pub State is store.Tables

pub const database = saved_state.Database<State>.new()

// Users sign in with an email address that they've shown is theirs. Their session is in a cookie.
pub const store_options: saved_state.Options = saved_state.Options {
  members: members.Options {
    token_transport: :cookie,
    names: :confirmed_emails,
    // Admins can demote or disable each other, so that one who leaves can be removed.
    top_role: Role.admin.rank(),
  },
}

pub fn Description.look(self, number: SightingNumber) -> Look { Look(number, @side, @markings) }

pub fn State.is_similar_pair(self, pair: Pair) -> Bool {
  claim result
    == (@sightings.row(pair.first) is some(first)
      and @sightings.row(pair.second) is some(second)
      and first.description.is_like(second.description))

  proof if @sightings.row(pair.first) is some(first)
      and @sightings.row(pair.second) is some(second) {
    bits_count_markings(
      first.description.look(pair.first).markings,
      first.description.markings,
      second.description.look(pair.second).markings,
      second.description.markings,
    )
  }

  @sightings.get(pair.first) is some(first)
    and @sightings.get(pair.second) is some(second)
    and are_similar(first.description.look(pair.first), second.description.look(pair.second))
}

pub fn State.overlap(self, pair: Pair) -> Overlap {
  claim result.millionths() == @share_in_common(pair)

  first = @sightings.get(pair.first) else panic("that sighting isn't there")
  second = @sightings.get(pair.second) else panic("that sighting isn't there")
  (one, other) = (first.description.look(pair.first), second.description.look(pair.second))
  proof bits_count_markings(
    one.markings, first.description.markings, other.markings, second.description.markings,
  )
  Overlap(one, other)
}

pub fn State.nicknames_on(self, number: SightingNumber) -> List<Nickname> {
  @nicknames.get(number)?.names else []
}

pub fn State.standing_answers_about(self, number: SightingNumber) -> List<AnswerId> {
  claim every id: AnswerId { result.has(id) == @stands_about(id, number) }

  @answers.all_with_key(it => it.standing_about, number).keys()
}

// This copies all of them, so a call that needs them twice passes the list on.
pub fn State.answers_by(self, user_id: Str) -> List<Answer> {
  claim @are_answers_by(user_id, result)

  @answers.all_with_key(it => it.author, user_id).values()
}

// The catalog as the standing answers have it. This is the only place that animals come from.
pub fn State.grouping(self) -> Grouping {
  // It has every standing "same" and "different", and nothing else.
  claim every id: AnswerId {
    if @answers.row(id)?.judgment() is some(judgment) { result.judgments.has(judgment) }
  }

  claim every judgment in result.judgments { @stands(judgment) }

  // Its animals are those that the standing matches make.
  claim every one: SightingNumber {
    every other: SightingNumber {
      (result.animal_of(one) == result.animal_of(other)) == @are_one_animal(one, other)
    }
  }

  // It knows a pair's answer exactly when that follows from them.
  claim if @answers_agree() {
    every pair: Pair {
      (result.known_same(pair.first, pair.second) is none) == @is_open(pair.first, pair.second)
    }
  }

  grouping = Grouping(@answers.all().values().filter_map(answer => answer.judgment()))
  prove every judgment in grouping.judgments {
    any id: AnswerId { @answers.row(id)?.judgment() == judgment }
  }

  prove every world: List<u32> {
    @answers_true_in(world) == all_true_in(world, grouping.judgments)
  }

  prove every pair: Pair {
    if @answers_agree() {
      (grouping.known_same(pair.first, pair.second) is none) == @is_open(pair.first, pair.second)
    }
  } by {
    unknown_means_open(self, grouping, pair.first, pair.second)
  }

  grouping
}
