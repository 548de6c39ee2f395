// Any two sightings, for a researcher. She can answer for them, or see which answers settle them
// and confirm a weak link.
import calls
import widgets/toasts
import ../../share/whales { pair_label }
import ../../src/comparing { Comparison }
import ../../src/confirming { Confirmable }
import ../../src/matching { Question }
import ./conflict { Chain, finding }
import ./layout { Shell }
import ./question { QuestionView, SideBySide }
import ./withdraw_dialog { WithdrawButton }

view CompareScreen(one: u32, other: u32) at "/compare/{one}/{other}" in Shell {
  live comparison = await Server.comparing.compare(one, other)
  live askable: Question? = if @comparison.settlement is :open {
    @comparison.question
  } else {
    none
  }

  // A question stays until she has answered it, so that she's told if her answer is refused.
  var asked: Question? = @askable

  task live { await Server.follow_changes() }

  task ask_when_open {
    run while not withdraw_dialog.is_open
    restart on @askable

    if @asked is none { @asked = @askable }
  }

  <title>{pair_label(min(one, other), max(one, other))}</title>
  if @asked is some(question) {
    <QuestionView question={question} on.done={@asked = @askable} on.move_on={@asked = @askable}/>
  } else {
    <Findings comparison={@comparison}/>
  }
}

view Findings(comparison: Comparison) {
  live question = comparison.question

  match comparison.settlement {
    :settled(evidence) => <h1>{finding(evidence)}</h1>
    :open_to_others(reason) => <hgroup><h1>"This pair is still open"</h1><p>{reason}</p></hgroup>
    :open => {}
  }
  <div class="findings">
    <SideBySide question={@question}/>
    if comparison.settlement is :settled(evidence) {
      <section class="stack" tabindex="-1">
        <h2>"How we know"</h2>
        <Chain evidence={evidence}>
          view buttons(answer) {
            <WithdrawButton answer={answer}/>
          }
        </Chain>
        if comparison.weak_link is some(link) { <Confirmation link={link}/> }
      </section>
    }
  </div>
}

view Confirmation(link: Confirmable) {
  live decision = calls.deciding_on(link.answer)

  <p><span class="badge warning">"Weak link"</span>" This match rests on one person."</p>
  if link.obstacle is some(reason) {
    <p class="muted">{reason}</p>
  } else {
    <div class="row">
      <button
        class="primary"
        on.click={
          await Server.confirming.confirm(@decision.seen)
          toasts.show("Confirmed. Your “Same” has been saved.", kind: :success)
        }
      >
        "Confirm"
      </button>
    </div>
  }
}
