.countdown {
  display: flex;
  align-items: center;
  gap: .4rem;
  margin: 0;
  padding: .4rem .9rem;
  border-radius: 999px;
  background: #5b1a6b;
  color: #fff;
  white-space: nowrap;
  font-weight: 700;
  font-variant-numeric: tabular-nums;
}
.countdown.urgent { background: #c4122f }
.no-countdown { display: none }

/* On a phone, either way up, the clock has a strip under the top bar. The strip is there before the
   clock starts, so that its coming neither moves a button nor covers one. */
@media (max-width: 44rem), (max-height: 30rem) {
  .countdown, .no-countdown {
    position: fixed;
    inset: var(--top-bar) 0 auto;
    z-index: 5;
    display: flex;
    align-items: center;
    justify-content: center;
    max-width: none;
    height: 2rem;
    margin: 0;
    border-radius: 0;
  }
  .no-countdown { border-bottom: 1px solid var(--border); background: var(--card); color: var(--muted-foreground); font-size: .85rem }
  :global(.board-header:has(.countdown, .no-countdown)) { padding-top: 1.5rem }
  :global(:root:has(.countdown, .no-countdown)) { scroll-padding-top: calc(var(--top-bar) + 2.5rem) }
}
