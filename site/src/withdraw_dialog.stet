// Asks a researcher to confirm a withdrawal, and tells her first what it would do.
import calls
import locale
import router
import widgets/dialog
import widgets/toasts
import ../../share/whales { animal_label, pair_label, sighting_label }
import ../../src/answers { ListedAnswer }
import ../../src/withdrawals { Effect, Split }
import ./parts { Field }

var withdrawing: List<ListedAnswer>? = none
var withdrawals = 0

pub live is_open = @withdrawing is not none

// This changes each time that she goes through with a withdrawal.
pub live done_count = @withdrawals

pub fn open(answers: List<ListedAnswer>) { @withdrawing = answers }

pub view WithdrawButton(answer: ListedAnswer) {
  <button
    class="small"
    aria-label="Withdraw {answer.author}'s answer for {pair_label(answer.first, answer.second)}"
    on.click={open([answer])}
  >
    "Withdraw"
  </button>
}

// The layout draws this, since someone else's change may take away the screen that it was opened
// on. If the dialog went too, what she's typing in it would land on whatever came next.
pub view WithdrawDialog() {
  task close_on_leaving {
    restart on router.segments()

    @withdrawing = none
  }

  if @withdrawing is some(answers) {
    <OpenDialog answers={answers} on.close={@withdrawing = none}/>
  }
}

view OpenDialog(answers: List<ListedAnswer>, on.close) {
  live effect = Server.withdrawals.effect(answers.map(answer => answer.id))
  live latest = calls.keep_previous(@effect)
  live title =
    "Withdraw {if answers.size == 1 { "this answer" } else { "these {answers.size} answers" }}?"

  task live { await Server.follow_changes() }

  <dialog.Dialog aria-label={@title} on.close={on.close()}>
    <div class="stack">
      <hgroup>
        <h2>{@title}</h2>
        if answers is [only] {
          <p>
            <bdi>{only.author}</bdi>
            " answered “{only.verdict.label}” for {pair_label(only.first, only.second)}."
          </p>
        } else {
          <p>
            "They were given by "
            <NameList names={Set.of(answers.map(it => it.author)).into_list()}/> "."
          </p>
        }
      </hgroup>
      if @latest.value is some(effect) {
        <WithdrawForm effect={effect} obstacle={@effect.failure?.message} on.close={on.close()}/>
      } else if @effect.failure is some(error) {
        // If the focus were on Close, a typed space would press it.
        <p class="alert warning" role="alert" tabindex="-1" autofocus>{error.message}</p>
        <button on.click={on.close()}>"Close"</button>
      } else {
        <p class="muted">"Working out what would change…"</p>
      }
    </div>
  </dialog.Dialog>
}

// Lists them as the reader's language does, as in "Ann, Bo, and Cy", with each in its own bdi.
view NameList(names: List<Text>) {
  for i, words in words_around(names.size) key i {
    {words}
    if names.get(i) is some(name) { <bdi>{name}</bdi> }
  }
}

// What goes before, between and after the items of a list, such as ["", ", ", ", and ", ""].
// `locale.list` only gives the whole text, so this lists stand-ins and cuts them out again. The
// names themselves wouldn't do, since one may contain "and", a comma or another name.
fn words_around(item_count: Size) -> List<Text> {
  stand_in = "#"
  locale.list(List.filled(item_count, stand_in)).split_text(stand_in).list().map(it => Text(it))
}

// An obstacle takes the effect's place, and leaves the field where it is, since she may be typing.
view WithdrawForm(effect: Effect, obstacle: Text?, on.close) {
  live decision = calls.deciding_on(effect)
  live is_blocked = obstacle is not none

  <form
    on.submit={
      await Server.withdrawals.withdraw(@decision.seen, form) catch error {
        if error.code == "already_withdrawn" { return }  // That's about to be the obstacle.
        fail error
      }

      toasts.show("Withdrawn. The catalog has been regrouped.", kind: :success)
      @withdrawals += 1
      await on.close()
    }
  >
    if obstacle is some(message) {
      <p class="alert warning" role="alert">{message}</p>
    } else {
      <Preview effect={effect}/>
    }
    <Field label="Reason (optional, and shown to whoever answered)" name="reason" autofocus/>
    <footer>
      <button class="danger" disabled={@is_blocked}>"Withdraw"</button>
      <button type="button" on.click={on.close()}>
        if @is_blocked { "Close" } else { "Cancel" }
      </button>
    </footer>
  </form>
}

view Preview(effect: Effect) {
  <div class="stack effect">
    for split in effect.splits { <SplitWarning split={split}/> }
    if effect.splits.is_empty() { <p>"No animal will split."</p> }
    if effect.reopened > 0 {
      <p>
        "{effect.reopened.with_noun("answered pair", "answered pairs")} will be open again, and so may pairs that were skipped."
      </p>
    }
    if effect.still_known > 0 {
      <p>"{effect.still_known.with_noun("pair", "pairs")} will stay settled by other answers."</p>
    }
  </div>
}

view SplitWarning(split: Split) {
  <div class="alert warning">
    <div>
      <strong>"{animal_label(split.animal)} will split into {split.parts.size} animals:"</strong>
      <ul>
        for i, part in split.parts key i {
          <li>{locale.list(part.map(it => sighting_label(it)))}</li>
        }
      </ul>
    </div>
  </div>
}
