header { display: flex; flex-wrap: wrap; justify-content: space-between; gap: 0.25rem 2rem }

.pair { display: grid; grid-template: auto auto auto 1fr / 1fr 1fr; gap: 0 1rem; min-height: min(33rem, 55dvh) }
.pair > article { display: grid; grid-row: span 4; grid-template-rows: subgrid; gap: 0.75rem; min-width: 0; overflow-wrap: anywhere }
.pair > article > * { margin: 0 }

.markings { display: grid; align-content: start; gap: 2px; margin: 0; padding: 0; list-style: none }
.markings li { display: flex; align-items: center; gap: 0.5rem; margin: 0; padding: 0.2rem 0.5rem; border-radius: var(--radius) }
.absent { color: var(--muted-foreground) }
.absent, .only-here { background: #e0a52a26 }
.only-here { font-weight: 600 }

/* The buttons stay within reach however long the cards are. */
.verdicts { position: sticky; bottom: 0; display: grid; grid-template-columns: repeat(3, 1fr); gap: 1rem; padding-block: 0.75rem; background: var(--background) }
.verdicts button { min-height: 3.25rem; border: 1px solid var(--verdict); font-size: 1.1rem; font-weight: 600 }
.verdicts button:hover { box-shadow: inset 0 0 0 1px var(--verdict) }

@media (max-width: 48rem) {
  .pair, .verdicts { column-gap: 0.5rem }
  .pair > article { padding: 0.5rem; font-size: 0.85rem }
  .markings li { gap: 0.25rem; padding-inline: 0.2rem }
  .verdicts { bottom: 3.5rem }
}
