// Small views that many screens and dialogs use.
import locale
import ../../share/whales { AnimalStatus, Verdict, pair_label, sighting_label }
import ../../src/sightings { Card }
import ./sketch { Sketch }

// An input and its label. If what's typed is refused, Stet puts the reason after the label, inside
// the div.
pub view Field(label: Str, ...input) {<div><label>{label} <input .../></label></div>}

pub view VerdictBadge(verdict: Verdict) {
  <span class="badge verdict-{verdict.name}">{verdict.label}</span>
}

table tone_of(status: AnimalStatus) -> Literal {
  :seen_once   => "muted"
  :disputed    => "danger"
  :unconfirmed => "warning"
  :confirmed   => "success"
}

pub view StatusBadge(status: AnimalStatus) {
  <span class="badge animal-status {tone_of(status)}">{status.label}</span>
}

// Leads a researcher to the two sightings side by side.
pub view PairLink(first: u32, second: u32) {
  <a href="/compare/{first}/{second}">{pair_label(first, second)}</a>
}

// One sighting in a list, beside its sketch.
pub view SightingItem(card: Card, names_side: Bool = false) {
  <li class="with-thumbnail">
    <Sketch side={card.side} markings={card.markings}/>
    <div>
      <strong>
        {sighting_label(card.number)} if names_side { " · {card.side.label}" }
      </strong>
      <small>"{card.place}, {locale.date(card.date)}"</small>
    </div>
  </li>
}
