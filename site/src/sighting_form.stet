// The forms in which a researcher adds a sighting or corrects one.
import drafts
import editing { Draft }
import router
import text_search
import widgets/combobox
import widgets/toasts
import ../../share/whales { Marking, Side, sighting_label }
import ../../src/corrections
import ../../src/sightings { Entry }
import ./layout { Shell }
import ./parts { Field }
import ./sketch { Sketch }

view NewSightingScreen() at "/sightings/new" in Shell {
  live places = await Server.sightings.places()
  var draft = Draft<Entry>.blank()

  <title>"Add a sighting"</title>
  <h1>"Add a sighting"</h1>
  <form
    class="sighting-form"
    edits={edit @draft}
    key={1}
    on.submit={
      number = await Server.sightings.add(form)
      form.reset()
      toasts.show("Added {sighting_label(number)}.", kind: :success)
      Window.focus("date")
    }
  >
    <EntryFields entry={edit @draft} places={@places}/>
    <drafts.Autosave name="new sighting"/>
    <footer>
      <button class="primary">"Add sighting"</button>
      <button
        type="button"
        on.click={
          form.reset()
          router.push("/sightings")
        }
      >
        "Back to the sightings"
      </button>
    </footer>
  </form>
}

view CorrectionScreen(number: u32) at "/sightings/{number}/edit" in Shell {
  live saved = await Server.corrections.editable(number)
  live places = await Server.sightings.places()
  var draft = Draft.of(@saved.entry)
  live changes_look = @draft.side.value() != @saved.entry.side
    or Set.of(@draft.markings.value() else []) != Set.of(@saved.entry.markings)

  task live { await Server.follow_changes() }

  <title>"Edit {sighting_label(number)}"</title>
  <h1>"Edit {sighting_label(number)}"</h1>
  <form
    class="sighting-form"
    edits={edit @draft}
    key={number}
    on.submit={
      await Server.corrections.correct(number, form)
      router.push("/sightings/{number}")
    }
  >
    <EntryFields entry={edit @draft} places={@places}/>
    if @changes_look and @saved.standing_answers > 0 {
      <p class="alert warning" role="status">
        "Saving this withdraws {@saved.standing_answers.with_noun("answer", "answers")} about the old side and markings, and the catalog regroups."
      </p>
    }
    <drafts.Autosave name="correction"/>
    <footer>
      <button class="primary">"Save"</button>
      <button
        type="button"
        on.click={
          form.reset()
          router.push("/sightings/{number}")
        }
      >
        "Cancel"
      </button>
    </footer>
  </form>
}

view EntryFields(edit entry: Draft<Entry>, places: [Text]) {
  live side = @entry.side.value() else Side.left
  live ticked = @entry.markings.value() else []

  // If a colleague changes the side meanwhile, she may have ticks to clear from the other list.
  live listed = Marking.all.filter(it => it.shows_on(@side) or @ticked.has(it))

  <div class="stack">
    <Field label="Date" id="date" type="date" value={edit @entry.date} required/>
    <PlaceField entry={edit @entry} places={places}/>
    <label>
      "Side seen"
      <select
        value={edit @entry.side}
        on.change={@entry.markings.set(@ticked.filter(marking => marking.shows_on(@side)))}
      >
        for choice in Side.all { <option value={choice.name}>{choice.label}</option> }
      </select>
    </label>
    <label>
      "Remarks"
      <textarea aria-label="Remarks" value={edit @entry.remarks}></textarea>
      <small>"Anything else about its looks. Volunteers see this."</small>
    </label>
    <label>
      "Field notes"
      <textarea aria-label="Field notes" value={edit @entry.field_notes}></textarea>
      <small>"Position, vessel or photo numbers. Only researchers see this."</small>
    </label>
  </div>
  <div class="stack">
    <Sketch side={@side} markings={@side.checklist().filter(marking => @ticked.has(marking))}/>
    <fieldset name="markings" class="checklist">
      <legend>"Markings"</legend>
      for marking in @listed key marking {
        <label>
          <input type="checkbox" value={marking.name} checked={edit @entry.markings}/>
          {marking.label}
        </label>
      }
    </fieldset>
  </div>
}

// Offers the places that are already in the catalog, so that each keeps one spelling.
view PlaceField(edit entry: Draft<Entry>, places: [Text]) {
  live typed = @entry.place.text()
  live offered = places.filter(place => text_search.contains(place, @typed))

  <div>
    <label>
      "Place"
      <combobox.Combobox
        text={@typed}
        options={@offered[..min(@offered.size, 20)]}
        no_options=""
        form-part={edit @entry.place}
        on.input={editing.enter(edit @entry.place, value)}
        on.pick={editing.enter(edit @entry.place, value)}
      >
        view row(place) { {place} }
      </combobox.Combobox>
    </label>
  </div>
}
