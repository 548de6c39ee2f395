// Shows a chain of answers, such as those that another answer conflicts with.
import widgets/dialog
import widgets/relative_time { RelativeTime }
import ../../share/whales { pair_label }
import ../../src/answers { ListedAnswer }
import ../../src/evidence { Evidence }
import ./parts { SightingItem, VerdictBadge }

// Says why something wasn't saved, and shows the answers against it. `children` goes at the end.
pub view RefusalDialog(title: Str, reason: Str, evidence: Evidence, children: view(), on.close) {
  <dialog.AlertDialog class="conflict" aria-label={title} on.close={on.close()}>
    <div class="stack">
      <h2>{title}</h2>
      <p>{reason}</p>
      <Chain evidence={evidence}/>
      children()
    </div>
  </dialog.AlertDialog>
}

// The sightings that the chain runs between.
pub fn ends_of(evidence: Evidence) -> (u32, u32) {
  (evidence.start.number, evidence.links.last()?.to.number else evidence.start.number)
}

pub fn finding(evidence: Evidence) -> Text {
  (first, last) = ends_of(evidence)
  is_same = evidence.links.all(link => link.answer.verdict == :same)
  "{pair_label(first, last)} are {if is_same { "the same whale" } else { "different whales" }}"
}

// `buttons` is drawn beside each answer.
pub view Chain(evidence: Evidence, buttons: view(ListedAnswer)) {
  <ol class="chain">
    <SightingItem card={evidence.start}/>
    for link in evidence.links key link.answer.id {
      answer = link.answer
      <li class="chain-link" class.crossing={answer.verdict == :different}>
        <VerdictBadge verdict={answer.verdict}/>
        <span class="muted">
          <bdi>{answer.author}</bdi> ", " <RelativeTime at={answer.at} is_past={true}/>
        </span>
        buttons(answer)
      </li>
      <SightingItem card={link.to}/>
    }
  </ol>
}
