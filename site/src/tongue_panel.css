.tongue-panel { display: grid; gap: 1rem; align-content: center }
.legend { display: flex; flex-wrap: wrap; justify-content: center; align-content: start; gap: .35rem 1.25rem; min-height: 3.75rem; margin: 0; padding: 0; list-style: none }
.legend li { display: flex; align-items: center; gap: .4rem }
.legend .sure { display: block; color: var(--lemon) }

/* On a phone the legend goes beside the tongue, so that the move starts on the first screenful. */
@media (max-width: 44rem) {
  .tongue-panel { grid-template-columns: 1fr 1fr; align-items: center; gap: .5rem; padding: .75rem }
  .legend { justify-content: start; align-content: center; font-size: .85rem; line-height: 1.2 }
}
