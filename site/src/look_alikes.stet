// The sightings that resemble one, and a way to compare it with any other.
import locale
import router
import widgets/combobox
import ../../share/whales { sighting_label }
import ../../src/comparing { LookAlike, LookAlikes }
import ./parts { VerdictBadge }
import ./sketch { Sketch }

pub view LookAlikeList(number: u32, found: LookAlikes) {
  <section>
    <header>
      <h2>{found.count.with_noun("similar sighting", "similar sightings")}</h2>
      <ComparePicker number={number}/>
    </header>
    if found.count > found.closest.size {
      <p class="muted">"These are the {found.closest.size} that are most alike."</p>
    }
    <ul class="look-alikes">
      for it in found.closest key it.card.number { <li><Tile number={number} other={it}/></li> }
    </ul>
  </section>
}

view Tile(number: u32, other: LookAlike) {
  <a href="/compare/{number}/{other.card.number}">
    <Sketch side={other.card.side} markings={other.card.markings}/>
    <span class="row">
      <strong>{sighting_label(other.card.number)}</strong>
      <small>"{other.likeness}% alike"</small>
      <span class="end">
        if other.known is some(verdict) {
          <VerdictBadge verdict={verdict}/>
        } else {
          <span class="badge">"Open"</span>
        }
      </span>
    </span>
  </a>
}

view ComparePicker(number: u32) {
  var typed = ""
  live found = Server.comparing.search(number, @typed)

  <combobox.Combobox
    aria-label="Compare with any sighting"
    placeholder="Compare with any sighting…"
    text={@typed}
    options={@found else []}
    on.input={@typed = value}
    on.pick={router.push("/compare/{number}/{value.number}")}
  >
    view row(card) {
      "{sighting_label(card.number)}, {locale.date(card.date)}, {card.place}, {card.side.label}"
    }
  </combobox.Combobox>
}
