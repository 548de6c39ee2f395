// The answers that settle a pair, as they're shown to someone.
import ./answers
import ./answers { ListedAnswer }
import ./conflicts
import ./judgments { Judgment }
import ./sightings { Card, card_of }
import ./state { AnswerId, State }

// An answer, which leads on to the sighting `to`.
pub data Link { answer: ListedAnswer, to: Card }

// A chain of answers from a pair's first sighting to its second.
pub data Evidence { start: Card, links: List<Link> }

// Returns the fewest standing answers that rule this one out.
pub fn against(db: State, refused: Judgment) -> Evidence {
  var ids = List<AnswerId>(), judgments = List<Judgment>()
  for row in db.answers.all() {
    judgments.push(row.value().judgment() else continue)
    ids.push(row.key())
  }

  var links = List<Link>(), reached = refused.first
  for position in conflicts.chain_against(judgments, refused) {
    answer = answers.listed(db, ids[position])
    reached = if answer.first == reached { answer.second } else { answer.first }
    links.push(Link { answer, to: card_of(db, reached) })
  }

  Evidence { start: card_of(db, refused.first), links }
}
