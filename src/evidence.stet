// The answers that settle a pair, as they're shown to someone.
import ./answers
import ./answers { ListedAnswer }
import ./conflicts
import ./conflicts { Step, is_chain_against }
import ./grouping { Grouping }
import ./judgments { Judgment }
import ./sightings { Card, card_of }
import ./state { State }

// An answer, which leads on to the sighting `to`.
pub data Link { answer: ListedAnswer, to: Card }

// A chain of answers from a pair's first sighting to its second.
pub data Evidence { start: Card, links: List<Link> }

// Whether it's a chain of standing answers, each shown as it's saved, that rules this one out.
pub spec fn Evidence.refutes(self, db: State, refused: Judgment) -> Bool {
  @start.shows(db, refused.first)
    and (every link in @links { link.is_true_to(db) })
    and is_chain_against(@links.map(link => link.step()), refused)
}

// A withdrawn or unsure answer has no judgment, so it can't be a link.
spec fn Link.is_true_to(self, db: State) -> Bool {
  db.answers.row(@answer.id) is some(saved)
    and saved.judgment() == @step().judgment
    and @answer.shows(db, saved)
    and @to.shows(db, @to.number)
}

spec fn Link.step(self) -> Step {
  judgment = Judgment {
    first: @answer.first,
    second: @answer.second,
    is_same: @answer.verdict == :same,
  }

  Step { judgment, to: @to.number }
}

// Returns the fewest standing answers that rule this one out.
pub fn against(db: State, grouping: Grouping, refused: Judgment) -> Evidence {
  proved require every judgment in grouping.judgments { db.stands(judgment) }
  claim if not grouping.allows(refused) { result.refutes(db, refused) }

  chain = conflicts.chain_against(grouping, refused)
  links = chain.map(step => link_for(db, step))
  prove links.map(link => link.step()) == chain
  Evidence { start: card_of(db, refused.first), links }
}

// If several people gave the step's answer, it's the earliest who is shown.
fn link_for(db: State, step: Step) -> Link {
  proved require db.stands(step.judgment)
  claim result.is_true_to(db) and result.step() == step

  about = db.standing_answers_about(step.judgment.first)
  found = about.first_where(it => db.answers.get(it)?.judgment() == step.judgment)
  prove found is not none  // Otherwise the claim could hold just because the next line panics.
  id = found else never
  Link { answer: answers.listed(db, id), to: card_of(db, step.to) }
}
