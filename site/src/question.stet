// Two sightings side by side, and the buttons that answer for them.
import calls
import icons { Icon }
import locale
import time
import widgets/shortcuts
import ../../share/looks { Look, Overlap }
import ../../share/whales { Marking, Verdict, sighting_label }
import ../../src/evidence { Evidence }
import ../../src/matching { Question }
import ../../src/sightings { Card }
import ./conflict { RefusalDialog, finding }
import ./keys { key_for }
import ./sketch { Sketch }

// `children` goes beside the heading. When this question needs no more from her, it calls
// `on.done`, and the screen's queries have just run. After a refusal it calls `on.move_on` instead,
// which may be much later, and keeps the refusal up until that has finished.
pub view QuestionView(question: Question, children: view(), on.done, on.move_on) {
  var refusal: (Verdict, Evidence)? = none
  var tries = 0

  // Space and Enter press whichever button has the focus, and a dialog gives the focus back as it
  // closes. So whenever this changes she gets new buttons, none of which has it.
  live asking = (question, @tries, Server.session_ended)

  action answer(verdict: Verdict) {
    skip if running

    // allow(unchecked-edit): only her own presses change the question, and no refresh does.
    outcome = await Server.matching.answer(calls.Seen.of(question), verdict) catch error {
      @tries += 1
      if error.kind is :invalid | :not_found | :forbidden { await on.done() }
      fail error
    }

    @tries += 1
    match outcome {
      :saved(_) => await on.done()
      :refused(evidence) => @refusal = (verdict, evidence)
    }
  }

  action close_refusal() {
    skip if running

    await on.move_on()
    @refusal = none
  }

  <div class="question stack">
    <header>
      <hgroup>
        <h1>"Is this the same whale?"</h1>
        <p role="status">{summary(question)}</p>
      </hgroup>
      children()
    </header>
    <SideBySide question={question}/>
    <div class="verdicts" tabindex="-1" aria-busy={answer.running}>
      for verdict in Verdict.all {
        // keys.stet finds this by its `data-answer`, to press it for S, D or U.
        <button
          key={@asking}
          class="verdict-{verdict.name}"
          data-answer={verdict.name}
          aria-label={verdict.label}
          on.click={answer(verdict)}
        >
          {verdict.label}
          <span class="wide-only"><shortcuts.KeyCaps keys={key_for(verdict)}/></span>
        </button>
      }
    </div>
    if @refusal is some((verdict, evidence)) {
      <RefusalDialog
        title="Your answer wasn't saved"
        reason={reason_refused(verdict, evidence)}
        evidence={evidence}
        on.close={close_refusal()}
      >
        <p class="muted">
          "The researchers will see that you disagreed, and can withdraw a wrong answer."
        </p>
        <button class="primary" autofocus on.click={close_refusal()}>"Continue"</button>
      </RefusalDialog>
    }
  </div>
}

fn reason_refused(verdict: Verdict, evidence: Evidence) -> Text {
  source = if evidence.links.size == 1 { "this answer says" } else { "these answers show" }
  "You answered “{verdict.label}”, but {source} that {finding(evidence)}."
}

fn summary(question: Question) -> Text {
  Question { first, second } = question
  apart = gap_text(time.days_between(first.date, second.date).abs())
  if first.side != second.side { return "Different sides, {apart}" }

  Overlap { both, either } = Overlap(look_of(first), look_of(second))
  "{first.side.label}, {both} of {either.with_noun("marking", "markings")} in common, {apart}"
}

fn look_of(card: Card) -> Look { Look(card.number, card.side, card.markings) }

fn gap_text(days: Int) -> Text {
  match days {
    0 => "seen on the same day"
    1..=729 => "seen {days.with_noun("day", "days")} apart"
    else => "seen about {(days + 182) / 365} years apart"
  }
}

expect [0, 1, 729, 1_092].map(gap_text)
  == ["seen on the same day", "seen 1 day apart", "seen 729 days apart", "seen about 3 years apart"]

pub view SideBySide(question: Question) {
  <div class="pair">
    <Described card={question.first} other={question.second}/>
    <Described card={question.second} other={question.first}/>
  </div>
}

// Both cards list the same markings in the same order, so that they can be read across.
view Described(card: Card, other: Card) {
  live is_comparable = card.side == other.side
  live listed =
    Marking.all.filter(it => card.markings.has(it) or (@is_comparable and other.markings.has(it)))

  <article class="card" aria-label={sighting_label(card.number)}>
    <Sketch side={card.side} markings={card.markings}/>
    <hgroup>
      <h2>{card.place}</h2>
      <p>"{locale.date(card.date)} · {sighting_label(card.number)}"</p>
    </hgroup>
    <ul class="markings">
      for marking in @listed key marking {
        if not card.markings.has(marking) {
          <li class="absent">
            <Icon name={icons.minus}/>
            <s>{marking.label}</s>
            <span class="sr-only">"(not seen)"</span>
          </li>
        } else {
          <li class.only-here={@is_comparable and not other.markings.has(marking)}>
            <Icon name={icons.check}/>
            {marking.label}
          </li>
        }
      }
    </ul>
    <p class="remarks">{card.remarks}</p>
  </article>
}
