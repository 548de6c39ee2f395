// Lists the sightings that a researcher has selected, and asks whether they're one whale.
import calls
import router
import widgets/dialog
import widgets/toasts
import ../../share/whales { animal_label, pair_label }
import ../../src/evidence { Evidence }
import ../../src/same_whale
import ../../src/sightings { Card }
import ./conflict { RefusalDialog, ends_of, finding }
import ./parts { SightingItem }

// `cards` are as they were when it opened, so the server can tell if one has changed since.
pub view SameWhaleDialog(cards: List<Card>, on.close) {
  live decision = calls.deciding_on(cards)
  live title = "Are these {cards.size} sightings the same whale?"
  var refusal: Evidence? = none

  fn accept() {
    outcome = await Server.same_whale.mark(@decision.seen) catch error {
      if error.code == "changed_elsewhere" { await on.close() }
      fail error
    }

    match outcome {
      :one_animal(animal, 0) => {
        toasts.show("These are already one animal, {animal_label(animal)}, so nothing was saved.")
        await on.close()
      }
      :one_animal(animal, matches) => {
        toasts.show("{matches.with_noun("match was", "matches were")} saved.", kind: :success)
        router.push("/animals/{animal}")
      }
      :refused(evidence) => @refusal = evidence
    }
  }

  if @refusal is some(evidence) {
    (first, last) = ends_of(evidence)
    <RefusalDialog
      title="No match was saved"
      reason="By the answers so far, {finding(evidence)}."
      evidence={evidence}
      on.close={on.close()}
    >
      <div class="row">
        <button class="primary" autofocus on.click={on.close()}>"Close"</button>
        <a class="button" href="/compare/{first}/{last}">"Review {pair_label(first, last)}"</a>
      </div>
    </RefusalDialog>
  } else {
    <dialog.Dialog class="same-whale" aria-label={@title} on.close={on.close()}>
      <form on.submit={await accept()}>
        <hgroup>
          <h2>{@title}</h2>
          <p>
            "They'll be one animal, along with everything that's already matched to any of them."
          </p>
        </hgroup>
        <ul class="list" aria-label="Selected sightings" tabindex="0">
          for card in cards { <SightingItem card={card} names_side={true}/> }
        </ul>
        <footer>
          <button class="primary">"Make them one animal"</button>
          <button type="button" on.click={on.close()}>"Cancel"</button>
        </footer>
      </form>
    </dialog.Dialog>
  }
}
