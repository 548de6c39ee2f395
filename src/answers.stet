// The record of answers. A researcher sees everyone's, and a volunteer her own.
import fields
import text_search
import extra/data_table { Query, ServerPage }
import server/backend { Staff, User }
import ../share/whales { Verdict, sighting_label }
import ./access
import ./account
import ./names { shown_name }
import ./state { Answer, AnswerId, SightingNumber, State, Withdrawal }
import ./queries

pub type Status = standing | withdrawn

pub data ListedAnswer {
  key id: AnswerId,
  first: SightingNumber,
  second: SightingNumber,
  verdict: Verdict,
  author: Text,
  at: Moment,
  status: Status,
  // Who withdrew it and why. It's empty while the answer stands.
  note: Note,
}

// A sentence in pieces, so that the page can set the name apart.
pub data Note { before: Text = "", name: Text = "", after: Text = "" }

pub ListedAnswer is fields.Fields

pub fn ListedAnswer.new(db: State, id: AnswerId, answer: Answer) -> ListedAnswer {
  ListedAnswer {
    id,
    first: answer.pair.first,
    second: answer.pair.second,
    verdict: answer.verdict,
    author: account.name_of(db, answer.author_id),
    at: answer.at,
    status: if answer.withdrawal is none { :standing } else { :withdrawn },
    note: answer.withdrawal.map(it => explain(db, it)) else Note {},
  }
}

// Whether it says who answered what, when, and whether that stands, just as it's saved.
pub spec fn ListedAnswer.shows(self, db: State, saved: Answer) -> Bool {
  (@first, @second, @verdict, @at) == (saved.pair.first, saved.pair.second, saved.verdict, saved.at)
    and @author == shown_name(db.names.row(saved.author_id) else "")
    and (@status == :standing) == (saved.withdrawal is none)
}

pub fn listed(db: State, id: AnswerId) -> ListedAnswer {
  claim result.id == id and db.answers.row(id) is some(saved) and result.shows(db, saved)

  ListedAnswer(db, id, db.answers.get(id) else panic("an answer is never erased"))
}

fn explain(db: State, withdrawal: Withdrawal) -> Note {
  (before, after) = match withdrawal.cause {
    :doubted => ("Withdrawn by ", "")
    :taken_back => ("Taken back by ", "")
    :sighting_changed => ("Withdrawn when ", " changed a sighting")
  }

  reason = if withdrawal.reason.is_blank() { "" } else { ": {withdrawal.reason}" }
  Note { before, name: account.name_of(db, withdrawal.by), after: "{after}{reason}" }
}

export query list(_: Staff, db: State, query: Query) -> ServerPage<ListedAnswer> {
  page_of(db.answers.all().map(row => ListedAnswer(db, row.key(), row.value())), query)
}

export query mine(user: User, db: State, query: Query) -> ServerPage<ListedAnswer> {
  page_of(access.own_answers(db, user).map(((id, answer)) => ListedAnswer(db, id, answer)), query)
}

fn page_of(take found: List<ListedAnswer>, query: Query) -> ServerPage<ListedAnswer> {
  (verdicts, statuses) =
    (queries.filter_values(query, "verdict"), queries.filter_values(query, "status"))
  words = queries.search_words(query.search)
  found.retain(it => verdicts.is_empty() or verdicts.has(it.verdict.name))
  found.retain(it => statuses.is_empty() or statuses.has(it.status.name))
  found.retain(it => words.is_empty() or is_found_by(it, words))
  order = queries.order(query, "-at")
  match order.field {
    "pair" => found.sort_by(it => (it.first, it.second))
    "verdict" => found.sort_by(it => Int(it.verdict))
    "author" => found.sort_by(it => text_search.fold(it.author))
    "status" => found.sort_by(it => Int(it.status))
    else => found.sort_by(it => it.at)
  }

  if order.is_descending { found.reverse() }
  query.page_of(found)
}

// A sighting has to be named in full, so that S-1 doesn't also find S-10. The words come folded.
fn is_found_by(answer: ListedAnswer, words: [Text]) -> Bool {
  labels = [answer.first, answer.second].map(it => text_search.fold(sighting_label(it)))
  Note { before, name, after } = answer.note
  text = text_search.fold("{answer.author} {before}{name}{after}")
  words.all(word => labels.has(word) or text.contains(word))
}
