// One sighting in full.
import calls
import locale
import router
import ../../share/whales { animal_label, sighting_label }
import ../../src/comparing
import ../../src/corrections
import ../../src/sighting_details { Details }
import ./layout { Shell }
import ./look_alikes { LookAlikeList }
import ./sightings_screen { confirm_removal }
import ./sketch { Sketch }

view SightingScreen(number: u32) at "/sightings/{number}" in Shell {
  live details = await Server.sighting_details.of(number)
  live look_alikes = await Server.comparing.look_alikes(number)
  live card = @details.card
  live decision = calls.deciding_on(List.filled(1, @card))

  task live { await Server.follow_changes() }

  <title>{sighting_label(number)}</title>
  <header>
    <hgroup>
      <h1>{sighting_label(number)}</h1>
      <p>"{locale.date(@card.date)}, {@card.place}"</p>
    </hgroup>
    <div class="row">
      <a class="button" href="/sightings/{number}/edit">"Edit"</a>
      <button
        on.click={
          if await confirm_removal(sighting_label(number)) {
            await Server.corrections.remove(@decision.seen)
            router.replace("/sightings")
          }
        }
      >
        "Remove"
      </button>
    </div>
  </header>
  <div class="columns">
    <div><Sketch side={@card.side} markings={@card.markings}/></div>
    <Facts details={@details}/>
  </div>
  <LookAlikeList number={number} found={@look_alikes}/>
}

view Facts(details: Details) {
  live card = details.card

  <dl class="facts">
    <dt>"Animal"</dt>
    <dd><a href="/animals/{@card.number}">{animal_label(details.animal)}</a></dd>
    <dt>"Side seen"</dt>
    <dd>{@card.side.label}</dd>
    <dt>"Markings"</dt>
    <dd>{@card.markings.map(marking => marking.label).join(", ")}</dd>
    if not @card.remarks.is_blank() {
      <dt>"Remarks"</dt>
      <dd class="remarks">{@card.remarks}</dd>
    }
    if not details.field_notes.is_blank() {
      <dt>"Field notes"</dt>
      <dd class="remarks">{details.field_notes}</dd>
    }
    <dt>"Entered by"</dt>
    <dd><bdi>{details.entered_by}</bdi></dd>
  </dl>
}
