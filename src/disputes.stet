// A refused answer isn't part of the catalog, but it's a sign that an earlier one may be wrong. So
// researchers are shown it, for as long as the standing answers rule it out.
import calls { Seen }
import extra/data_table/showing
import server/backend { Staff }
import ../share/whales { Verdict }
import ./account
import ./grouping { Grouping }
import ./pairs { Pair }
import ./state { Answer, Dispute, DisputeKey, SightingNumber, State, judgment_of }

pub data ListedDispute {
  first: SightingNumber,
  second: SightingNumber,
  author_id: Text,
  author: Text,
  verdict: Verdict,
  at: Moment,
}

fn ListedDispute.new(db: State, key: DisputeKey, dispute: Dispute) -> ListedDispute {
  (first, second, author_id) = key
  author = account.name_of(db, author_id)
  ListedDispute { first, second, author_id, author, verdict: dispute.verdict, at: dispute.at }
}

// `listed` is one page of all `count` of them, with the newest first.
pub data Disputes { listed: List<ListedDispute>, count: Int, page: Size, page_count: Size }

const page_size = 20

// If there's no such page, as when its only dispute has just been dismissed, it sends the nearest.
export query list(_: Staff, db: State, wanted_page: Int) -> Disputes {
  grouping = db.grouping()
  var found = db.disputes.all().map(row => ListedDispute(db, row.key(), row.value()))
  found.retain(it => {
    judgment_of(Pair { first: it.first, second: it.second }, it.verdict) is some(judgment)
      and not grouping.allows(judgment)
  })

  found.sort_by(it => -it.at.ms())
  page_count = showing.count_pages(found.size, page_size)
  page = wanted_page.clamp(1, page_count)
  listed = found[(page - 1) * page_size..min(page * page_size, found.size)]
  Disputes { listed, count: found.size, page, page_count }
}

// Whether it's within one animal, and a listed dispute is about it. The standing answers rule out
// every "different" for such a pair, and no "same".
pub spec fn is_disputed(db: State, pair: Pair) -> Bool {
  db.are_one_animal(pair.first, pair.second) and any author_id: Text {
    db.disputes.row((pair.first, pair.second, author_id))?.verdict == Verdict.different
  }
}

pub fn disputed_pairs(db: State, grouping: Grouping) -> Set<Pair> {
  proved require db.has_animals_of(grouping)
  claim every pair: Pair { result.has(pair) == is_disputed(db, pair) }

  rows = db.disputes.all().to_list()
  var found = Set<Pair>()
  for at, ((first, second, author_id), dispute) in rows {
    invariant every pair: Pair {
      if found.has(pair) { is_disputed(db, pair) }
    }

    invariant every pair: Pair {
      every (key, it) in rows[..at] {
        if key.0 == pair.first
            and key.1 == pair.second
            and it.verdict == :different
            and db.are_one_animal(pair.first, pair.second) {
          found.has(pair)
        }
      }
    }

    if dispute.verdict == :different and grouping.animal_of(first) == grouping.animal_of(second) {
      prove db.disputes.row((first, second, author_id))?.verdict == Verdict.different
      found.add(Pair { first, second })
    }
  }

  found
}

export mutation dismiss(_: Staff, edit db: State, seen: Seen<ListedDispute>) {
  claim every it: DisputeKey {
    was_different_refused(db, it) == was_different_refused(old db, it)
  }

  key = (seen.value.first, seen.value.second, seen.value.author_id)
  dispute = db.disputes.get(key) else return
  seen.check_unchanged(ListedDispute(db, key, dispute))
  end(edit db, key)
}

// An answer takes the place of its author's earlier dispute.
pub fn note(edit db: State, answer: Answer, was_refused: Bool) {
  key = (answer.pair.first, answer.pair.second, answer.author_id)
  end(edit db, key)
  if was_refused {
    db.disputes.put(key, Dispute { verdict: answer.verdict, at: answer.at })
  }
}

fn end(edit db: State, key: DisputeKey) {
  dispute = db.disputes.get(key) else return
  if dispute.verdict == :different { db.past_disputes.put(key, dispute) }
  db.disputes.remove(key)
}

// Whether her "different" for the pair was refused, since either sighting last changed its look.
pub fn was_different_refused(db: State, key: DisputeKey) -> Bool {
  db.disputes.get(key)?.verdict == Verdict.different or db.past_disputes.has(key)
}

pub fn forget_about(edit db: State, number: SightingNumber) {
  for key in db.disputes.all().keys() {
    if key.0 == number or key.1 == number { db.disputes.remove(key) }
  }

  for key in db.past_disputes.all().keys() {
    if key.0 == number or key.1 == number { db.past_disputes.remove(key) }
  }
}
