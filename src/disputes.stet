// A refused answer isn't part of the catalog, but it's a sign that an earlier one may be wrong. So
// researchers are shown it, for as long as the standing answers rule it out.
import calls { Seen }
import server/backend { Staff }
import ../share/whales { Verdict }
import ./account
import ./pairs { Pair }
import ./state { Answer, Dispute, DisputeKey, SightingNumber, State, judgment_of }

pub data ListedDispute {
  first: SightingNumber,
  second: SightingNumber,
  author_id: Text,
  author: Text,
  verdict: Verdict,
  at: Moment,
}

fn ListedDispute.new(db: State, key: DisputeKey, dispute: Dispute) -> ListedDispute {
  (first, second, author_id) = key
  author = account.name_of(db, author_id)
  ListedDispute { first, second, author_id, author, verdict: dispute.verdict, at: dispute.at }
}

// `newest` has the first few of all `count` of them.
pub data Disputes { newest: List<ListedDispute>, count: Int }

const most_listed = 20

export query list(_: Staff, db: State) -> Disputes {
  grouping = db.grouping()
  var found = db.disputes.all().map(row => ListedDispute(db, row.key(), row.value()))
  found.retain(it => {
    judgment_of(Pair { first: it.first, second: it.second }, it.verdict) is some(judgment)
      and not grouping.allows(judgment)
  })

  found.sort_by(it => -it.at.ms())
  Disputes { newest: found[..min(found.size, most_listed)], count: found.size }
}

export mutation dismiss(_: Staff, edit db: State, seen: Seen<ListedDispute>) {
  key = (seen.value.first, seen.value.second, seen.value.author_id)
  dispute = db.disputes.get(key) else return
  seen.check_unchanged(ListedDispute(db, key, dispute))
  db.disputes.remove(key)
}

// An answer that's saved takes the place of its author's earlier dispute.
pub fn note(edit db: State, answer: Answer, was_refused: Bool) {
  key = (answer.pair.first, answer.pair.second, answer.author_id)
  if was_refused {
    db.disputes.put(key, Dispute { verdict: answer.verdict, at: answer.at })
  } else {
    db.disputes.remove(key)
  }
}

pub fn forget_about(edit db: State, number: SightingNumber) {
  for key in db.disputes.all().keys() {
    if key.0 == number or key.1 == number { db.disputes.remove(key) }
  }
}
