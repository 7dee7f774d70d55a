.board-header { scroll-margin-top: 6rem }
:global(main.flow) > .board-header { flex-wrap: nowrap }
:global(main.flow) > .board-header > :global(button) { flex: none }

.locked-in { display: grid; gap: .6rem; place-content: center; justify-items: center; text-align: center; overflow-wrap: anywhere }
.locked-in > :global(*) { margin: 0 }
.locked-in > :global(svg) { width: 2rem; height: 2rem; color: var(--primary-text) }
.locked-in > :global(.away-notice) { flex-direction: column }
.locked-in > :global(.away-notice + svg) { margin-top: 1rem }
