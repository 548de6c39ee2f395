// What a researcher uses to look into any two sightings.
import json { Json }
import server/backend { Staff }
import ../share/looks { Overlap, are_similar }
import ../share/whales { Verdict }
import ./access
import ./confirming { Confirmable }
import ./evidence { Evidence }
import ./judgments { Judgment }
import ./matching { Question }
import ./pairs { Pair }
import ./sightings { Card, all_cards, all_looks, card_of }
import ./state { SightingNumber, State }
import ./queries

// Whether the answers so far settle a pair.
pub type Settlement =
  | settled(Evidence)
  | open
  // It's open, but she can't answer for it, for this reason.
  | open_to_others(Text)

pub data Comparison { question: Question, settlement: Settlement, weak_link: Confirmable? }

// Scripts, and tabs that are open during a deploy, read it by this name.
pub Comparison is Json { settlement as "standing" }

export query compare(
  staff: Staff,
  db: State,
  one: SightingNumber,
  other: SightingNumber,
) -> Comparison {
  // A pair is shown as settled exactly when its answer follows, and with the answers that show it.
  spec first = min(one, other)
  spec second = max(one, other)
  claim if succeeds and db.answers_agree() {
    (result.settlement is :settled(_)) == not db.is_open(first, second)
  }

  claim if succeeds and result.settlement is :settled(shown) {
    any is_same: Bool { shown.refutes(db, Judgment { first, second, is_same }) }
  }

  // She isn't asked about a pair that she's barred from, and is asked about any other that's open.
  claim if succeeds
      and result.settlement is not :settled(_)
      and Pair.between(one, other) is some(it) {
    (result.settlement is :open) == not db.is_barred(staff.id, it)
  }

  // Any two sightings can be compared, and they're the ones that she's shown.
  claim succeeds
    == (one != other and db.sightings.row(one) is not none and db.sightings.row(other) is not none)
  claim if succeeds {
    result.question.first.shows(db, first) and result.question.second.shows(db, second)
  }

  pair = access.existing_pair(db, staff, one, other)
  grouping = db.grouping()
  settlement: Settlement = match grouping.known_same(pair.first, pair.second) {
    some(is_same) => {
      opposite = Judgment { first: pair.first, second: pair.second, is_same: not is_same }
      :settled(evidence.against(db, grouping, opposite))
    }
    none => if access.reason_barred(db, staff.id, pair) is some(why) {
      :open_to_others(why)
    } else {
      :open
    }
  }

  Comparison {
    question: Question(db, pair),
    settlement,
    weak_link: confirming.weak_link_at(db, staff, pair),
  }
}

// `known` is none while the pair is open.
pub data LookAlike { card: Card, likeness: Int, known: Verdict? }

// `closest` has the most alike of all `count` of them.
pub data LookAlikes { closest: List<LookAlike>, count: Int }

const most_listed = 24

export query look_alikes(staff: Staff, db: State, number: SightingNumber) -> LookAlikes {
  (look, grouping) = (access.sighting(db, staff, number).description.look(number), db.grouping())
  var similar = all_looks(db).filter(it => it.sighting != number and are_similar(it, look))
  similar.sort_by(it => -Overlap(it, look).percent())
  closest = similar[..min(similar.size, most_listed)].map(it => LookAlike {
    card: card_of(db, it.sighting),
    likeness: Overlap(it, look).percent(),
    known: grouping.known_same(number, it.sighting)
      .map(is_same => if is_same { Verdict.same } else { :different }),
  })

  LookAlikes { closest, count: similar.size }
}

// Finds other sightings to compare this one with. Those that are nearest to it in time come first,
// since a whale's two sides are usually recorded in one encounter.
export query search(staff: Staff, db: State, number: SightingNumber, typed: Text) -> List<Card> {
  day = access.sighting(db, staff, number).description.date.day_number()
  words = queries.search_words(typed)
  var found =
    all_cards(db).filter(it => it.number != number and words.all(word => it.is_found_by(word)))
  found.sort_by(card => (Int(card.date.day_number()) - day).abs())
  found.truncate(most_listed)
  found
}
