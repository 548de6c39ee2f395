// One animal's history, and the answers that it rests on.
import locale
import ../../share/whales { animal_label, sighting_label }
import ../../src/animals
import ../../src/answers { ListedAnswer }
import ../../src/sightings { Card }
import ./layout { PairLink, Shell }
import ./match_diagram { MatchDiagram }
import ./sketch { Sketch }
import ./withdraw_dialog { WithdrawButton, WithdrawDialog }

view AnimalScreen(number: u32) at "/animals/{number}" in Shell {
  live history = await Server.animals.history(number)
  live animal = @history.animal
  var withdrawing: Int? = none

  task live { await Server.follow_changes() }

  <title>{animal_label(@animal.number)}</title>
  <header><h1>{animal_label(@animal.number)}</h1></header>
  <dl class="stats">
    <div><dt>"Sightings"</dt><dd>"{@animal.sighting_count}"</dd></div>
    <div><dt>"Places"</dt><dd>"{@animal.places.size}"</dd></div>
    <div><dt>"First seen"</dt><dd>{locale.date(@animal.first_seen)}</dd></div>
    <div><dt>"Last seen"</dt><dd>{locale.date(@animal.latest.date)}</dd></div>
  </dl>
  <div class="columns">
    <section>
      <h2>"History"</h2>
      <ol class="list history">
        for card in @history.sightings { <SightingRow card={card}/> }
      </ol>
    </section>
    <section class="evidence" tabindex="-1">
      <div class="stack matches">
        <h2>"Joined by"</h2>
        if @history.matches.is_empty() {
          <p class="muted">"This sighting hasn't been matched with another."</p>
        } else {
          <MatchDiagram sightings={@history.sightings} matches={@history.matches}/>
        }
        <ul class="list">
          for answer in @history.matches {
            <AnswerRow answer={answer} on.withdraw={@withdrawing = answer.id}/>
          }
        </ul>
      </div>
      <div class="stack differences">
        <h2>"Told apart from"</h2>
        if @history.differences.is_empty() { <p class="muted">"No other animal yet."</p> }
        <ul class="list">
          for it in @history.differences key it.answer.id {
            <AnswerRow
              answer={it.answer}
              other={it.other}
              on.withdraw={@withdrawing = it.answer.id}
            />
          }
        </ul>
      </div>
    </section>
  </div>
  if @withdrawing is some(id) {
    <WithdrawDialog ids={[id]} on.close={@withdrawing = none}/>
  }
}

view SightingRow(card: Card) {
  <li>
    <Sketch side={card.side} markings={card.markings}/>
    <div>
      <strong>"{locale.date(card.date)}, {card.place}"</strong>
      <small>
        <a href="/sightings/{card.number}">{sighting_label(card.number)}</a>" · {card.side.label}"
      </small>
      <p>{card.markings.map(marking => marking.label).join(", ")}</p>
      <p class="remarks muted">{card.remarks}</p>
    </div>
  </li>
}

view AnswerRow(answer: ListedAnswer, other: u32? = none, on.withdraw) {
  <li>
    <div>
      <p>
        if other is some(animal) {
          <a href="/animals/{animal}">{animal_label(animal)}</a> ", by "
        }
        <PairLink first={answer.first} second={answer.second}/>
      </p>
      <small>"{answer.author}, {locale.moment_date(answer.at)}"</small>
    </div>
    <WithdrawButton answer={answer} on.click={on.withdraw()}/>
  </li>
}
