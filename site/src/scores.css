.scores { display: grid; grid-template-columns: repeat(auto-fill, minmax(10.5rem, 1fr)); gap: .5rem; padding: 0; list-style: none }
li {
  display: flex;
  align-items: center;
  gap: .5rem;
  margin: 0;
  padding: .35rem .75rem .35rem .4rem;
  border: 1px solid var(--border);
  border-radius: 999px;
  background: var(--card);
}
li.you { border-color: var(--primary) }
li > div { display: grid; flex: 1; min-width: 0; line-height: 1.2 }
li :global(.name) { font-weight: 600 }
small { display: flex; align-items: center; gap: .2rem; white-space: nowrap }
small:not(.success) { color: var(--muted-foreground) }
small :global(svg) { width: .85em; height: .85em }
li :global(.badge) { justify-self: start; padding-block: 0; font-size: .7rem }
strong { font: 800 1.35rem var(--font-heading) }

@media (max-width: 44rem) {
  .scores { grid-template-columns: repeat(auto-fill, minmax(6.75rem, 1fr)); gap: .35rem; font-size: .85rem }
  li { gap: .4rem; padding: .3rem .25rem .3rem .5rem; border-radius: var(--radius) }
  li > :global(.avatar) { display: none }
  small { font-size: .75rem }

  /* The points have a cell of their own, or a name's number would read as their first digit. */
  strong { display: grid; place-items: center; align-self: stretch; flex: none; min-width: 1.5rem; padding-inline-start: .2rem; border-inline-start: 1px solid var(--border); font-size: 1.1rem }
}
