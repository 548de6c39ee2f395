// Small views that many screens and dialogs use.
import ../../share/whales { AnimalStatus, Verdict, pair_label }

// An input and its label. If what's typed is refused, Stet puts the reason after the label, inside
// the div.
pub view Field(label: Str, ...input) {<div><label>{label} <input .../></label></div>}

pub view VerdictBadge(verdict: Verdict) {
  <span class="badge verdict-{verdict.name}">{verdict.label}</span>
}

table tone_of(status: AnimalStatus) -> Literal {
  :seen_once   => "muted"
  :disputed    => "danger"
  :unconfirmed => "warning"
  :confirmed   => "success"
}

pub view StatusBadge(status: AnimalStatus) {
  <span class="badge animal-status {tone_of(status)}">{status.label}</span>
}

// Leads a researcher to the two sightings side by side.
pub view PairLink(first: u32, second: u32) {
  <a href="/compare/{first}/{second}">{pair_label(first, second)}</a>
}
