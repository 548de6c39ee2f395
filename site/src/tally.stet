// What a volunteer has done in this session.
import ../../share/whales { Verdict, pair_label }
import ../../src/matching { Question }
import ../../src/sessions { Tally }

const most_dots = 20

pub view SessionTally(tally: Tally, on.take_back: Question?) {
  live count = tally.verdicts.size
  live matches = tally.verdicts.count(verdict => verdict == Verdict.same)

  <aside aria-label="This session">
    if @count == 0 {
      <p class="muted">"Scars can be new, and a marking is easily missed at sea."</p>
    } else {
      <div class="row">
        <span class="dots" aria-hidden="true">
          for i, verdict in tally.verdicts[max(@count - most_dots, 0)..] key i {
            <span class="verdict-{verdict.name}"></span>
          }
        </span>
        <p>
          "This session: {@count.with_noun("answer", "answers")}, {@matches.with_noun("match", "matches")}, {tally.spared.with_noun("other pair", "other pairs")} settled"
        </p>
      </div>
    }
    if tally.undoable is some(last) {
      // With this key, a stray Space or Enter doesn't go on to take back the answer before it.
      <button
        key={last.id}
        class="link"
        on.click={await on.take_back(await Server.sessions.take_back(last.id))}
      >
        "Take back “{last.verdict.label}” for {pair_label(last.first, last.second)}"
      </button>
    }
  </aside>
}
