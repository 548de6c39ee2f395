@import "stet/look";

/* The build works out the page's colors from this one. */
@palette { color: #0b6487 }

:root { --font-heading: "Iowan Old Style", "Palatino Linotype", Palatino, Georgia, serif }

.short-form { max-width: 28rem }

/* Signing in */
.welcome { display: grid; grid-template-columns: repeat(auto-fit, minmax(min(20rem, 100%), 1fr)); gap: 3rem; align-content: center; align-items: center; max-width: 62rem; min-height: 100dvh; margin-inline: auto; padding: 1.5rem }
.welcome h1 { font-size: 2.4rem; line-height: 1.1 }
.sign-in { width: 100%; max-width: 24rem; margin-inline: auto }
.signed-out { visibility: hidden }
.sign-in-again { width: 26rem; border: 0; background: none; box-shadow: none }
.sign-in-again[open] { display: grid; gap: 1rem }
.sign-in-again > .row { order: -1 }
.sign-in-again::backdrop { background: var(--background) }
fieldset[name=code] { display: contents }

/* Sightings */
.with-thumbnail { display: inline-grid; grid-template-columns: 5rem auto; align-items: center; gap: 0.75rem; font-weight: 600 }
.sighting-form { display: grid; grid-template-columns: repeat(auto-fit, minmax(min(24rem, 100%), 1fr)); gap: 1.5rem 3rem; align-items: start; max-width: none }
.sighting-form > :not(.stack) { grid-column: 1 / -1 }
.checklist { display: grid; grid-template-columns: repeat(auto-fill, minmax(13rem, 1fr)); gap: 0.6rem 1rem }
