// One animal's history, and the answers that it rests on.
import calls
import locale
import widgets/dialog
import ../../share/whales { animal_label, sighting_label }
import ../../src/animals { Animal }
import ../../src/answers { ListedAnswer }
import ../../src/sightings { Card }
import ./animals_screen { title_of }
import ./layout { Shell }
import ./match_diagram { MatchDiagram }
import ./parts { Field, PairLink, StatusBadge }
import ./sketch { Sketch }
import ./withdraw_dialog { WithdrawButton }

view AnimalScreen(number: u32) at "/animals/{number}" in Shell {
  live history = await Server.animals.history(number)
  live animal = @history.animal
  live weak_links = Set.of(@history.weak_links)
  var is_naming = false

  task live { await Server.follow_changes() }

  <title>{title_of(@animal)}</title>
  <header>
    <hgroup><h1>{title_of(@animal)}</h1><p><StatusBadge status={@history.status}/></p></hgroup>
    <button on.click={@is_naming = true}>
      if @animal.nicknames.is_empty() { "Give it a nickname" } else { "Rename" }
    </button>
  </header>
  if @is_naming {
    <NicknameDialog animal={@animal} on.close={@is_naming = false}/>
  }
  <dl class="stats">
    <div><dt>"Sightings"</dt><dd>"{@animal.sighting_count}"</dd></div>
    <div><dt>"Places"</dt><dd>"{@animal.places.size}"</dd></div>
    <div><dt>"First seen"</dt><dd>{locale.date(@animal.first_seen)}</dd></div>
    <div><dt>"Last seen"</dt><dd>{locale.date(@animal.latest.date)}</dd></div>
  </dl>
  <div class="columns">
    <section>
      <h2>"History"</h2>
      <ol class="list history">
        for card in @history.sightings { <SightingRow card={card}/> }
      </ol>
    </section>
    <section class="evidence" tabindex="-1">
      <div class="stack matches">
        <h2>"Joined by"</h2>
        if @history.matches.is_empty() {
          <p class="muted">"This sighting hasn't been matched with another."</p>
        } else {
          <MatchDiagram sightings={@history.sightings} matches={@history.matches}/>
        }
        <ul class="list">
          for answer in @history.matches {
            <AnswerRow answer={answer} is_weak={@weak_links.has(answer.id)}/>
          }
        </ul>
      </div>
      <div class="stack differences">
        <h2>"Told apart from"</h2>
        if @history.differences.is_empty() { <p class="muted">"No other animal yet."</p> }
        <ul class="list">
          for it in @history.differences key it.answer.id {
            <AnswerRow answer={it.answer} other={it.other}/>
          }
        </ul>
      </div>
    </section>
  </div>
}

view NicknameDialog(animal: Animal, on.close) {
  live decision = calls.deciding_on(animal)

  <dialog.Dialog aria-label="Name {animal_label(animal.number)}" on.close={on.close()}>
    <form
      on.submit={
        await Server.animals.rename(@decision.seen, form)
        await on.close()
      }
    >
      <h2>"Name {title_of(animal)}"</h2>
      <Field label="Nickname" name="nickname" value={animal.nicknames.first() else ""} autofocus/>
      <footer>
        <button class="primary">"Save"</button>
        <button type="button" on.click={on.close()}>"Cancel"</button>
      </footer>
    </form>
  </dialog.Dialog>
}

view SightingRow(card: Card) {
  <li>
    <Sketch side={card.side} markings={card.markings}/>
    <div>
      <strong>"{locale.date(card.date)}, {card.place}"</strong>
      <small>
        <a href="/sightings/{card.number}">{sighting_label(card.number)}</a>" · {card.side.label}"
      </small>
      <p>{card.markings.map(marking => marking.label).join(", ")}</p>
      <p class="remarks muted">{card.remarks}</p>
    </div>
  </li>
}

view AnswerRow(answer: ListedAnswer, other: u32? = none, is_weak: Bool = false) {
  <li>
    <div>
      <p>
        if other is some(animal) {
          <a href="/animals/{animal}">{animal_label(animal)}</a> ", by "
        }
        <PairLink first={answer.first} second={answer.second}/>
        if is_weak { " " <span class="badge warning">"Weak link"</span> }
      </p>
      <small><bdi>{answer.author}</bdi> ", {locale.moment_date(answer.at)}"</small>
    </div>
    <WithdrawButton answer={answer}/>
  </li>
}
