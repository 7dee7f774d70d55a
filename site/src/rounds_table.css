/* Most of these are global, since data_table draws the table. Each player has an equal share of its
   width. */
:global(.rounds table) { table-layout: fixed; width: 100% }
:global(.rounds :is(th, td)) { padding-inline: .3rem }
:global(.rounds th:not(.player)) { width: 4.5em }
:global(.rounds th.player .player-name) { justify-content: end }
.cell-label { display: none }

@media (44rem < width <= 56rem) {
  :global(.rounds:has(th.player:nth-child(n+8)) :is(th, td)) { font-size: .78rem }
}

/* On a phone each round is a card, with four cells to a line, and each cell has its own label. */
@media (max-width: 44rem) {
  :global(.rounds thead) { display: none }
  :global(.rounds :is(table, tbody)) { display: block }
  :global(.rounds tbody tr) { display: grid; grid-template-columns: repeat(4, minmax(0, 1fr)); gap: .25rem; height: auto; padding: .75rem 0; border-bottom: 1px solid var(--border) }
  :global(.rounds tbody td) { display: block; height: auto; padding: .2rem .3rem; border: 0; text-align: start }
  :global(.rounds td.player) { border-radius: .5rem; background: var(--card); box-shadow: inset 0 0 0 1px var(--border) }
  :global(.rounds .planted) { font-size: .85rem }
  :global(.plantings .rounds td:first-child) { grid-column: 1 / -1 }
  :global(.rounds td:first-child) { font-weight: 800 }
  :global(.plantings .rounds td:first-child .cell-label) { display: inline-block; margin-inline-end: .3em; font: inherit; color: inherit }
  .cell-label { display: block; color: var(--muted-foreground); font-size: .8rem; font-weight: 400 }
}
