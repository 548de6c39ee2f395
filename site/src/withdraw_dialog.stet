// Asks a researcher to confirm a withdrawal, and tells her first what it would do.
import calls
import locale
import widgets/dialog
import widgets/toasts
import ../../share/whales { animal_label, pair_label, sighting_label }
import ../../src/answers { ListedAnswer }
import ../../src/withdrawals { Effect, Split }
import ./layout { Field }

pub view WithdrawButton(answer: ListedAnswer, on.click) {
  <button
    class="small"
    aria-label="Withdraw {answer.author}'s answer for {pair_label(answer.first, answer.second)}"
    on.click={on.click()}
  >
    "Withdraw"
  </button>
}

pub view WithdrawDialog(answers: List<ListedAnswer>, on.close, on.done) {
  live effect = Server.withdrawals.effect(answers.map(answer => answer.id))
  live title =
    "Withdraw {if answers.size == 1 { "this answer" } else { "these {answers.size} answers" }}?"

  <dialog.Dialog aria-label={@title} on.close={on.close()}>
    <div class="stack">
      <hgroup>
        <h2>{@title}</h2>
        if answers is [only] {
          <p>
            "{only.author} answered “{only.verdict.label}” for {pair_label(only.first, only.second)}."
          </p>
        } else {
          <p>
            "They were given by {locale.list(Set.of(answers.map(it => it.author)).into_list())}."
          </p>
        }
      </hgroup>
      if @effect is some(effect) {
        <WithdrawForm effect={effect} on.close={on.close()} on.done={on.done()}/>
      } else if @effect.failure is some(error) {
        <p role="alert">{error.message}</p>
        <button on.click={on.close()}>"Close"</button>
      } else {
        <p class="muted">"Working out what would change…"</p>
      }
    </div>
  </dialog.Dialog>
}

view WithdrawForm(effect: Effect, on.close, on.done) {
  live decision = calls.deciding_on(effect)

  <form
    on.submit={
      await Server.withdrawals.withdraw(@decision.seen, form)
      toasts.show("Withdrawn. The catalog has been regrouped.", kind: :success)
      await on.done()
      await on.close()
    }
  >
    <div class="stack effect">
      for split in effect.splits { <SplitWarning split={split}/> }
      if effect.splits.is_empty() { <p>"No animal will split."</p> }
      if effect.reopened > 0 {
        <p>
          "{effect.reopened.with_noun("answered pair", "answered pairs")} will be open again, and so may pairs that were skipped."
        </p>
      }
      if effect.still_known > 0 {
        <p>"{effect.still_known.with_noun("pair", "pairs")} will stay settled by other answers."</p>
      }
    </div>
    <Field label="Reason (optional, and shown to whoever answered)" name="reason" autofocus/>
    <footer>
      <button class="danger">"Withdraw"</button>
      <button type="button" on.click={on.close()}>"Cancel"</button>
    </footer>
  </form>
}

view SplitWarning(split: Split) {
  <div class="alert warning">
    <div>
      <strong>"{animal_label(split.animal)} will split into {split.parts.size} animals:"</strong>
      <ul>
        for i, part in split.parts key i {
          <li>{locale.list(part.map(it => sighting_label(it)))}</li>
        }
      </ul>
    </div>
  </div>
}
