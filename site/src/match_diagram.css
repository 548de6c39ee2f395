.diagram { overflow-x: auto }
svg { display: block; max-width: none; margin-inline: auto }
path { fill: none; stroke: #3aa58d; stroke-width: 2.5 }
circle { fill: var(--primary) }
text { fill: var(--foreground); font-size: 0.85rem; text-anchor: middle }
.year { fill: var(--muted-foreground); font-size: 0.75rem }
