.look-alikes { display: grid; grid-template-columns: repeat(auto-fill, minmax(min(13rem, 100%), 1fr)); gap: 1.25rem; padding: 0; list-style: none }
li { margin: 0 }
a { display: grid; gap: 0.4rem; color: inherit; text-decoration: none }
a:hover strong { text-decoration: underline }
small { color: var(--muted-foreground) }
header :global(input) { width: min(20rem, 100%) }
