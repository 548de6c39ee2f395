.history > li { display: grid; grid-template-columns: min(11rem, 35%) 1fr; gap: 1rem; align-items: start }
li p { margin: 0 }
.columns { --column-width: 22rem }
.evidence { min-width: 0 }
.differences { margin-block-start: 2rem }
