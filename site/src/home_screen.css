.game-cards { display: grid; grid-template-columns: repeat(auto-fill, minmax(min(18rem, 100%), 1fr)); gap: 1rem; padding: 0; list-style: none }
.game-cards > li { display: grid; margin: 0 }
.game-card { display: grid; align-content: start; gap: .35rem; color: inherit; text-decoration: none }
.game-card > * { margin: 0 }
.game-card:hover, .game-card.your-move { border-color: var(--primary) }
:global(main.flow) > .ways-in { align-items: start; margin-top: 1.75rem }
