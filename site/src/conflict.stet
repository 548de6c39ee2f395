// Shows a chain of answers, such as those that another answer conflicts with.
import locale
import widgets/dialog
import widgets/relative_time { RelativeTime }
import ../../share/whales { Verdict, pair_label, sighting_label }
import ../../src/answers { ListedAnswer }
import ../../src/evidence { Evidence }
import ../../src/sightings { Card }
import ./parts { VerdictBadge }
import ./sketch { Sketch }

pub view ConflictDialog(verdict: Verdict, evidence: Evidence, on.close) {
  live source = if evidence.links.size == 1 { "this answer says" } else { "these answers show" }

  <dialog.AlertDialog class="conflict" aria-label="Your answer wasn't saved" on.close={on.close()}>
    <div class="stack">
      <h2>"Your answer wasn't saved"</h2>
      <p>"You answered “{verdict.label}”, but {@source} that {finding(evidence)}."</p>
      <Chain evidence={evidence}/>
      <p class="muted">
        "The researchers will see that you disagreed, and can withdraw a wrong answer."
      </p>
      <button class="primary" autofocus on.click={on.close()}>"Continue"</button>
    </div>
  </dialog.AlertDialog>
}

pub fn finding(evidence: Evidence) -> Text {
  end = evidence.links.last()?.to.number else evidence.start.number
  is_same = evidence.links.all(link => link.answer.verdict == :same)
  "{pair_label(evidence.start.number, end)} are {if is_same { "the same whale" } else { "different whales" }}"
}

// `buttons` is drawn beside each answer.
pub view Chain(evidence: Evidence, buttons: view(ListedAnswer)) {
  <ol class="chain">
    <Stop card={evidence.start}/>
    for link in evidence.links key link.answer.id {
      answer = link.answer
      <li class="chain-link" class.crossing={answer.verdict == :different}>
        <VerdictBadge verdict={answer.verdict}/>
        <span class="muted">
          <bdi>{answer.author}</bdi> ", " <RelativeTime at={answer.at} is_past={true}/>
        </span>
        buttons(answer)
      </li>
      <Stop card={link.to}/>
    }
  </ol>
}

view Stop(card: Card) {
  <li class="with-thumbnail">
    <Sketch side={card.side} markings={card.markings}/>
    <div>
      <strong>{sighting_label(card.number)}</strong>
      <small>"{card.place}, {locale.date(card.date)}"</small>
    </div>
  </li>
}
