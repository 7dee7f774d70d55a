.move { gap: 1.25rem }
fieldset { display: grid; gap: .6rem; margin: 0; padding: 0; border: 0 }
p { margin: 0 }
legend { padding: 0; font: 800 1.15rem var(--font-heading) }

.timers { display: grid; gap: .5rem }
.timer {
  display: flex;
  align-items: center;
  gap: .6rem;
  padding: .4rem .5rem .4rem .75rem;
  border: 2px solid var(--border);
  border-radius: var(--radius);
}
.timer.chosen { border-color: var(--candy); background: color-mix(in srgb, var(--candy) 16%, transparent) }
.timer.too-late { opacity: .55 }
.timer > div { display: grid; flex: 1; line-height: 1.25 }
.timer small { color: var(--muted-foreground) }
.timer button { border-radius: 50% }
.timer output { width: 1.25rem; text-align: center; font: 800 1.25rem var(--font-heading) }

.numbers { display: grid; grid-template-columns: repeat(auto-fill, minmax(2.6rem, 1fr)); gap: .35rem }
.numbers label { position: relative; display: block; margin: 0; padding: 0 }
.numbers input { position: absolute; inset: 0; width: 100%; height: 100%; margin: 0; opacity: 0; cursor: pointer }
.numbers span {
  display: grid;
  place-items: center;
  height: 2.6rem;
  border: 2px solid var(--border);
  border-radius: 999px;
  font-weight: 700;
}
.numbers .too-low span { border-style: dashed; color: var(--muted-foreground); font-weight: 400 }
.numbers input:hover + span { border-color: var(--primary) }

/* The chosen number is square and large, so that it doesn't depend on its color to be seen. */
.numbers input:checked + span {
  border: 2px solid var(--primary);
  border-radius: .4rem;
  background: var(--primary);
  color: var(--primary-foreground);
  font-size: 1.3rem;
  font-weight: 800;
}
.numbers input:focus-visible + span { outline: 2px solid var(--ring); outline-offset: 2px }

/* Forced colors would take away its fill, and put a plate of the page's color behind its digits. */
@media (forced-colors: active) {
  .numbers input:checked + span { forced-color-adjust: none; border-color: Highlight; outline-color: CanvasText; background: Highlight; color: HighlightText }
}
