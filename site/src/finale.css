.winners { display: grid; gap: 1rem; place-content: center; justify-items: center; min-height: 18rem; text-align: center }
.winners > :global(svg) { width: 5rem; height: 5rem; color: var(--lemon) }
.winners h2 { margin: 0; font-size: 2.25rem; line-height: 1.15; overflow-wrap: anywhere }
.standings > li { flex-wrap: nowrap }
.standings .row { flex-wrap: nowrap; gap: .4rem }
.standings strong { white-space: nowrap; text-align: end }
.place { display: grid; place-items: center; flex: none; width: 1.75rem; height: 1.75rem; border-radius: 50%; font-weight: 800 }
.place.first { background: var(--lemon); color: var(--plum) }
