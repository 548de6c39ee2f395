// Saves answers. Every answer is added here, whichever call gave it.
import ./disputes
import ./evidence { Evidence }
import ./pair_counts
import ./sightings { all_looks }
import ./state { Answer, State }

// `spared` is how many other pairs the answer has settled.
pub type Outcome = saved(spared: Int) | refused(Evidence)

// Saves the answer, or if it contradicts those that stand, saves it as a dispute. Either way it
// takes the place of its author's earlier dispute for that pair.
pub fn record(edit db: State, answer: Answer) -> Outcome {
  outcome = add_unless_refused(edit db, answer)
  disputes.note(edit db, answer, was_refused: outcome is :refused(_))
  outcome
}

// An answer is saved exactly when it could be true together with the standing ones. Otherwise none
// of them changes, and the refusal has those that it conflicts with.
pub spec fn is_outcome_of(given: Answer, outcome: Outcome, before: State, after: State) -> Bool {
  id = before.answers.size() + 1
  (if before.answers_agree() { (outcome is :saved(_)) == before.could_add(given) })
    and match outcome {
      :saved(spared) => after.answers.row(id) == Answer { ..given, spared }
        and after.answers.differs_only_at(before.answers, id)
      :refused(shown) => identical(after.answers, before.answers)
        and given.judgment() is some(judgment)
        and shown.refutes(before, judgment)
    }
}

fn add_unless_refused(edit db: State, take answer: Answer) -> Outcome {
  claim if old db.answers_agree() { db.answers_agree() }
  claim is_outcome_of(old answer, result, old db, db)
  claim if result is :refused(_) { identical(db, old db) }
  claim if result is :saved(_) {
    db.answers.size() == (old db).answers.size() + 1
      and (old db).answers.row(db.answers.size()) is none
  }

  if answer.judgment() is some(judgment) {
    grouping = db.grouping()
    if not grouping.allows(judgment) { return :refused(evidence.against(db, grouping, judgment)) }
    answer.spared = pair_counts.count_spared(all_looks(db), grouping, judgment)
  }

  db.answers.insert(db.answers.size() + 1, answer)
  :saved(answer.spared)
}
