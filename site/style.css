@import "stet/look";

/* The build works out the page's colors from this one. */
@palette { color: #0b6487 }

:root { --font-heading: "Iowan Old Style", "Palatino Linotype", Palatino, Georgia, serif }

.short-form { max-width: 28rem }
.caught-up > svg { max-width: 24rem; margin-block-end: 1.5rem }

/* Each name is in a bdi. As a box, it can't disturb the text beside it even with a paragraph
   separator, which would end a bdi's own isolation, or with a pile of accents. */
bdi { display: inline-block; overflow-y: clip }
.address { display: block; overflow-wrap: anywhere }

/* Signing in */
.welcome { display: grid; grid-template-columns: repeat(auto-fit, minmax(min(20rem, 100%), 1fr)); gap: 3rem; align-content: center; align-items: center; max-width: 62rem; min-height: 100dvh; margin-inline: auto; padding: 1.5rem }
.welcome h1 { font-size: 2.4rem; line-height: 1.1 }
.sign-in { width: 100%; max-width: 24rem; margin-inline: auto }
.signed-out { visibility: hidden }
.sign-in-again { width: 26rem; border: 0; background: none; box-shadow: none }
.sign-in-again[open] { display: grid; gap: 1rem }
.sign-in-again > .row { order: -1 }
.sign-in-again::backdrop { background: var(--background) }
fieldset[name=code] { display: contents }

/* Sightings */
.with-thumbnail { display: grid; grid-template-columns: 5rem auto; align-items: center; gap: 0.75rem }
.with-thumbnail small { display: block; color: var(--muted-foreground) }
.remarks { white-space: pre-line; overflow-wrap: anywhere }
.sighting-form { display: grid; grid-template-columns: repeat(auto-fit, minmax(min(24rem, 100%), 1fr)); gap: 1.5rem 3rem; align-items: start; max-width: none }
.sighting-form > :not(.stack) { grid-column: 1 / -1 }
.facts { display: grid; grid-template-columns: max-content 1fr; align-content: start; align-items: baseline; gap: 0.75rem 1.5rem }
.facts > * { margin: 0 }
.facts dt { color: var(--muted-foreground); font-weight: normal }
.same-whale .list { max-height: 50dvh; overflow-y: auto }
.checklist { display: grid; grid-template-columns: repeat(auto-fill, minmax(13rem, 1fr)); gap: 0.6rem 1rem }

/* Each answer has one color everywhere. */
.verdict-same { --verdict: #11694f; --verdict-tint: #d8f1e6 }
.verdict-different { --verdict: #a03c1c; --verdict-tint: #fbe4da }
.verdict-unsure { --verdict: #4c5a66; --verdict-tint: #e7ecf0 }
@media (prefers-color-scheme: dark) {
  .verdict-same { --verdict: #8fe0c0; --verdict-tint: #143a2e }
  .verdict-different { --verdict: #f6b59c; --verdict-tint: #48241a }
  .verdict-unsure { --verdict: #c3ced7; --verdict-tint: #2a343c }
}
[class*="verdict-"] { color: var(--verdict); background: var(--verdict-tint) }

/* The chain of answers in a conflict */
.conflict { width: 32rem }
.chain { display: grid; margin: 0; padding: 0; list-style: none }
.chain > li { margin: 0 }
.chain-link { display: flex; flex-wrap: wrap; align-items: center; gap: 0.5rem; padding: 0.6rem 0; padding-inline-start: 3.25rem; border-inline-start: 3px solid var(--primary) }
.chain > .chain-link { margin-inline-start: calc(2.5rem - 1.5px) }
.chain-link.crossing { border-inline-start: 3px dotted var(--muted-foreground) }
.findings { display: flex; flex-wrap: wrap; align-items: start; gap: 2rem }
.findings > div { flex: 3 1 34rem }
.findings > section { flex: 1 1 21rem }
