.steps { display: grid; grid-template-columns: repeat(auto-fit, minmax(min(16rem, 100%), 1fr)); gap: 1.25rem 2rem; padding: 0; list-style: none }
li { display: grid; align-content: start; gap: .25rem; margin: 0 }
li > * { margin: 0 }
li p { color: var(--muted-foreground) }
.chips { display: flex; gap: .15rem }
