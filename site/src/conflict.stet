// Shows the chain of answers that another answer conflicts with.
import locale
import widgets/dialog
import widgets/relative_time { RelativeTime }
import ../../share/whales { Verdict, sighting_label }
import ../../src/matching { Conflict, Link }
import ../../src/sightings { Card }
import ./layout { VerdictBadge }
import ./sketch { Sketch }

pub view ConflictDialog(verdict: Verdict, conflict: Conflict, on.close) {
  <dialog.AlertDialog class="conflict" aria-label="Your answer wasn't saved" on.close={on.close()}>
    <div class="stack">
      <h2>"Your answer wasn't saved"</h2>
      <p>"You answered “{verdict.label}”, but {conclusion(conflict)}"</p>
      <Chain conflict={conflict}/>
      <button class="primary" autofocus on.click={on.close()}>"Continue"</button>
    </div>
  </dialog.AlertDialog>
}

fn conclusion(conflict: Conflict) -> Text {
  end = conflict.links.last()?.to.number else conflict.start.number
  evidence = if conflict.links.size == 1 { "this answer says" } else { "these answers show" }
  is_same = conflict.links.all(link => link.verdict == :same)
  finding = if is_same { "the same whale" } else { "different whales" }
  "{evidence} that {sighting_label(conflict.start.number)} and {sighting_label(end)} are {finding}."
}

pub view Chain(conflict: Conflict) {
  <ol class="chain">
    <Stop card={conflict.start}/>
    for link in conflict.links {
      <li class="chain-link" class.crossing={link.verdict == :different}>
        <VerdictBadge verdict={link.verdict}/>
        <span class="muted">"{link.author}, " <RelativeTime at={link.at} is_past={true}/></span>
      </li>
      <Stop card={link.to}/>
    }
  </ol>
}

view Stop(card: Card) {
  <li class="with-thumbnail">
    <Sketch side={card.side} markings={card.markings}/>
    <div>
      <strong>{sighting_label(card.number)}</strong>
      <small>"{card.place}, {locale.date(card.date)}"</small>
    </div>
  </li>
}
