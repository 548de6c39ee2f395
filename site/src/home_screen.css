.hero { display: grid; grid-template-columns: repeat(auto-fit, minmax(min(20rem, 100%), 1fr)); gap: 1.5rem 3rem; align-items: center; padding-block-end: 1.5rem }
.hero h1 { font-size: 2.2rem; line-height: 1.15 }
.hero p { font-size: 1.1rem; color: var(--muted-foreground) }

.bar { width: 100%; height: 1.25rem; border-radius: var(--radius); background: var(--muted) }
.legend { display: flex; flex-wrap: wrap; gap: 0.5rem 2rem; margin: 0; padding: 0; list-style: none }
.legend li { margin: 0 }
.legend span { display: inline-block; width: 0.75rem; height: 0.75rem; margin-inline-end: 0.5rem; border-radius: 3px; background: var(--part) }
rect { fill: var(--part) }
.answered { --part: var(--primary) }
.skipped { --part: #58b9a5 }
.open { --part: var(--border) }
