// Correcting and removing sightings. An answer is about the side and the markings that its author
// saw, so it's withdrawn if those change.
import calls { Edit, Seen }
import server/backend { Staff, Tx }
import server/private_rows { Private }
import ../share/looks { bits_compare_markings }
import ../share/whales { Marking }
import ./access
import ./disputes
import ./sightings { Card, Entry }
import ./state { AnswerId, Description, Nickname, Nicknames, Sighting, SightingNumber, State }
import ./withdrawals
import ./withdrawals { is_withdrawn_if }

pub data Editable { entry: Entry, standing_answers: Int }

export query editable(staff: Staff, db: State, number: SightingNumber) -> Editable {
  Editable {
    entry: entry_of(db, staff, number),
    standing_answers: db.standing_answers_about(number).size,
  }
}

fn entry_of(db: State, staff: Staff, number: SightingNumber) -> Entry {
  Description { date, place, side, markings, remarks } =
    access.sighting(db, staff, number).description
  Entry { date, place, side, markings, remarks, field_notes: access.field_notes(db, staff, number) }
}

export mutation correct(
  staff: Staff,
  edit db: State,
  edit tx: Tx,
  number: SightingNumber,
  change: Edit<Entry>,
) -> Entry {
  // The answers about it are withdrawn exactly when its side or its markings change.
  claim if succeeds {
    every id: AnswerId {
      is_withdrawn_if(
        has_new_look(number, old db, db) and (old db).stands_about(id, number),
        id,
        old db,
        db,
      )
    }
  }

  saved = access.sighting(db, staff, number)
  entry = change.over(entry_of(db, staff, number))
  description = entry.checked(tx.now)
  (look, old_look) = (description.look(number), saved.description.look(number))
  proof bits_compare_markings(
    look.markings, description.markings, old_look.markings, saved.description.markings,
  )
  if look != old_look {
    withdraw_answers_about(edit db, tx, number)
    proof none_is_counted(db, number)
  }

  db.sightings.put(number, Sighting { ..saved, description })
  db.field_notes.put(number, Private(access.researchers, entry.field_notes))
  entry_of(db, staff, number)
}

spec fn has_new_look(number: SightingNumber, before: State, after: State) -> Bool {
  before.sightings.row(number)?.description is some(was)
    and after.sightings.row(number)?.description is some(now)
    and (now.side != was.side or any it: Marking { now.markings.has(it) != was.markings.has(it) })
}

export mutation remove(staff: Staff, edit db: State, edit tx: Tx, seen: Seen<List<Card>>) {
  // Their field notes go with them.
  claim if succeeds {
    every card in seen.value { is_gone(db, card.number) }
  }

  // Their nicknames pass to their heirs, and every other nickname stays where it is.
  claim if succeeds {
    are_nicknames_passed_on(seen.value.map(card => card.number), old db, db)
  }

  // The answers about them are withdrawn, and no others.
  claim if succeeds {
    every id: AnswerId {
      is_withdrawn_if(
        any card in seen.value { (old db).stands_about(id, card.number) },
        id,
        old db,
        db,
      )
    }
  }

  numbers = seen.value.map(card => card.number)
  seen.check_unchanged(numbers.map(it => Card(it, access.sighting(db, staff, it).description)))
  pass_on_nicknames(edit db, numbers)
  for at, number in numbers {
    invariant every id: AnswerId {
      is_withdrawn_if(any it in numbers[..at] { (old db).stands_about(id, it) }, id, old db, db)
    }

    invariant if (old db).answers_agree() { db.answers_agree() }
    invariant every done in numbers[..at] {
      is_gone(db, done) and every id: AnswerId { not db.stands_about(id, done) }
    }

    invariant every it: SightingNumber {
      numbers[..at].has(it) or identical(db.sightings.row(it), (old db).sightings.row(it))
    }

    withdraw_answers_about(edit db, tx, number)
    db.sightings.remove(number)
    db.field_notes.remove(number)
  }

  prove every it in numbers { count_standing_about(db, it) == 0 } by { none_is_counted(db, it) }
}

spec fn is_gone(db: State, number: SightingNumber) -> Bool {
  db.sightings.row(number) is none
    and db.nicknames.row(number) is none
    and db.field_notes.row(number) is none
}

// This has to come before any answer is withdrawn, while the animals are still as they were.
fn pass_on_nicknames(edit db: State, removed: [SightingNumber]) {
  claim are_nicknames_passed_on(removed, old db, db)
  claim every number in removed { db.nicknames.row(number) is none }

  (grouping, left) = (db.grouping(), sightings_left(db, removed))
  for at, number in removed {
    invariant every done in removed[..at] { db.nicknames.row(done) is none }
    invariant every holder: SightingNumber {
      every name: Nickname {
        db.has_nickname(holder, name)
          == (((old db).has_nickname(holder, name) and not removed[..at].has(holder))
            or any it in removed[..at] {
              (old db).has_nickname(it, name) and is_heir(holder, it, removed, old db)
            })
      }
    }

    passed = db.nicknames.get(number) else continue
    db.nicknames.remove(number)
    rest = left.filter(it => grouping.animal_of(it) == grouping.animal_of(number))
    prove every it: SightingNumber { rest.has(it) == is_left_of(it, number, removed, old db) }
    prove every it: SightingNumber { is_heir(it, number, removed, old db) == (rest.min() == it) }
    if rest.min() is some(heir) {
      db.nicknames.put(heir, Nicknames { names: db.nicknames_on(heir) + passed.names })
    }
  }
}

fn sightings_left(db: State, removed: [SightingNumber]) -> List<SightingNumber> {
  claim every it: SightingNumber {
    result.has(it) == (db.sightings.row(it) is not none and not removed.has(it))
  }

  leaving = Set.of(removed)
  db.sightings.all().keys().filter(it => not leaving.has(it))
}

spec fn are_nicknames_passed_on(removed: [SightingNumber], before: State, after: State) -> Bool {
  every holder: SightingNumber {
    every name: Nickname {
      after.has_nickname(holder, name)
        == ((before.has_nickname(holder, name) and not removed.has(holder)) or any it in removed {
          before.has_nickname(it, name) and is_heir(holder, it, removed, before)
        })
    }
  }
}

// A removed sighting's heir is the lowest-numbered that's left of its animal.
spec fn is_heir(heir: u32, number: u32, removed: [SightingNumber], before: State) -> Bool {
  is_left_of(heir, number, removed, before) and every other: u32 {
    if is_left_of(other, number, removed, before) { heir <= other }
  }
}

spec fn is_left_of(other: u32, number: u32, removed: [SightingNumber], before: State) -> Bool {
  before.sightings.row(other) is not none
    and not removed.has(other)
    and before.are_one_animal(other, number)
}

spec fn count_standing_about(db: State, number: SightingNumber) -> Int {
  db.answers.count_by(it => it.standing_about, number)
}

proof fn none_is_counted(db: State, number: SightingNumber) {
  require every id: AnswerId { not db.stands_about(id, number) }
  claim count_standing_about(db, number) == 0
}

fn withdraw_answers_about(edit db: State, tx: Tx, number: SightingNumber) {
  claim if (old db).answers_agree() { db.answers_agree() }
  claim if succeeds {
    every id: AnswerId {
      is_withdrawn_if((old db).stands_about(id, number), id, old db, db)
    }
  }

  ids = db.standing_answers_about(number)
  for at, id in ids {
    invariant every it: AnswerId { is_withdrawn_if(ids[..at].has(it), it, old db, db) }

    withdrawals.mark_withdrawn(edit db, tx, id, :sighting_changed)
  }

  disputes.forget_about(edit db, number)
}
