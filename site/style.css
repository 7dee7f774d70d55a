@import "stet/look";

/* The build works out the page's colors from this one. */
@palette { color: #d81b72 }

:root {
  --font-size: 15px;
  --radius: 14px;
  --font-heading: ui-rounded, "Arial Rounded MT Bold", "Trebuchet MS", var(--font-sans);
  --background: light-dark(#fef6f9, #170f18);
  --card: light-dark(#fff, #201622);
  --plum: #2c0f3a;
  --lemon: #ffd93b;
  --top-bar: 3.25rem;  /* The look's own --look-bars also counts a phone's bottom bar. */
}

/* Each timer has its own color of candy. */
.now { --candy: var(--lemon) }
.next_round { --candy: #4fe0d2 }
.round_after { --candy: #b9a2ff }

h1, h2, .brand { font-family: var(--font-heading); font-weight: 800 }
button.large, .button.large { width: 100%; height: auto; min-height: 3rem; white-space: normal; overflow-wrap: anywhere; font-size: 1.05rem; font-weight: 700 }
.list > li { align-items: center; gap: .6rem }
h1, dialog h2 { overflow-wrap: anywhere }
main.flow:not(.narrow) { max-width: 68rem }
main.flow > section { border-top: 2px dotted color-mix(in srgb, var(--primary) 40%, transparent) }

.account-link { display: flex; align-items: center; gap: .5rem; color: inherit; text-decoration: none }
.account-link .wide-only { max-width: 12rem }
.name, .account-link .wide-only { min-width: 0; overflow: hidden; text-overflow: ellipsis; white-space: nowrap }
.player-name { display: flex }
.player-name > :first-child { overflow: hidden; text-overflow: ellipsis }
.name-number { flex: none; white-space: pre }
.list > li > div { min-width: 0 }
.list > li > div > small { white-space: normal }
.field-pair { display: grid; grid-template-columns: 1fr 1fr; gap: 1rem }

/* An account's text has the whole width of its row, and its buttons go under that. */
.people > li > div { flex-basis: 100% }

/* On a small phone, a player's name needs their avatar's room. */
@media (max-width: 24rem) {
  .list > li > .avatar { display: none }
}

/* The dark panel that the candy is shown on, in light mode too. */
.stage {
  color-scheme: dark;
  color: #fff;
  background: radial-gradient(circle at 50% 30%, #5b1a6b, var(--plum) 75%);
  border-radius: calc(var(--radius) * 1.5);
  padding: 1.5rem;
}

.stage p { margin: 0 }
.stage button { background: #fff; color: var(--plum) }

.columns:has(> .invitation) { --column-width: 21rem }
.invitation { display: grid; gap: 1rem; place-content: center; justify-items: center; min-height: 16rem }
.invitation .code {
  font: 800 clamp(2.25rem, 6vw, 3.5rem) / 1 var(--font-heading);
  letter-spacing: .12em;
  color: var(--lemon);
}

/* Your games */
.game-cards { display: grid; grid-template-columns: repeat(auto-fill, minmax(min(18rem, 100%), 1fr)); gap: 1rem; padding: 0; list-style: none }
.game-cards > li { display: grid; margin: 0 }
.game-card { display: grid; align-content: start; gap: .35rem; color: inherit; text-decoration: none }
.game-card > * { margin: 0 }
.game-card:hover, .game-card.your-move { border-color: var(--primary) }
main.flow > .ways-in { align-items: start; margin-top: 1.75rem }
.past-games .stats { grid-template-columns: repeat(3, 1fr) }

/* A round */
.board-header { scroll-margin-top: 6rem }
.play-area:focus, dialog h2:focus { outline: none }
main.flow > .board-header { flex-wrap: nowrap }
main.flow > .board-header > button { flex: none }
.play-area { display: grid; grid-template-columns: repeat(auto-fit, minmax(min(21rem, 100%), 1fr)); gap: 1.25rem }
.tongue-panel { display: grid; gap: 1rem; align-content: center }
.legend { display: flex; flex-wrap: wrap; justify-content: center; align-content: start; gap: .35rem 1.25rem; min-height: 3.75rem; margin: 0; padding: 0; list-style: none }
.legend li { display: flex; align-items: center; gap: .4rem }
.legend .sure { display: block; color: var(--lemon) }
.big-number { font: 800 4.5rem / 1 var(--font-heading); color: var(--primary-text) }
.locked-in { display: grid; gap: .6rem; place-content: center; justify-items: center; text-align: center; overflow-wrap: anywhere }
.locked-in > * { margin: 0 }
.away-notice { display: flex; flex-wrap: wrap; align-items: center; justify-content: center; gap: .6rem 1.25rem; text-align: center }
.away-notice h2 { margin: 0 }
.locked-in > .away-notice { flex-direction: column }
.away-notice + svg { margin-top: 1rem }
.reveal > [role=status] { text-align: center }
.reveal > [role=status] > * { margin: 0 }
.reveal h2 { font-size: 1.75rem }
.reveal .verdict { font-weight: 700 }
.stack > .large { margin-top: auto }
.outcomes > li { flex-wrap: nowrap; padding-block: .4rem }
.said { color: var(--muted-foreground); white-space: nowrap }
.stand-in { display: block; color: var(--muted-foreground); font-size: .75rem; font-style: italic; line-height: 1.2; white-space: nowrap }
.scored { color: var(--primary-text); font-weight: 800 }
.countdown {
  display: flex;
  align-items: center;
  gap: .4rem;
  margin: 0;
  padding: .4rem .9rem;
  border-radius: 999px;
  background: #5b1a6b;
  color: #fff;
  white-space: nowrap;
  font-weight: 700;
  font-variant-numeric: tabular-nums;
}
.countdown.urgent { background: #c4122f }
.no-countdown { display: none }
.locked-in > svg { width: 2rem; height: 2rem; color: var(--primary-text) }

/* On a phone the legend goes beside the tongue, so that the move starts on the first screenful. */
@media (max-width: 44rem) {
  .tongue-panel { grid-template-columns: 1fr 1fr; align-items: center; gap: .5rem; padding: .75rem }
  .legend { justify-content: start; align-content: center; font-size: .85rem; line-height: 1.2 }
}

/* On a phone, either way up, the clock has a strip under the top bar. The strip is there before the
   clock starts, so that its coming neither moves a button nor covers one. */
@media (max-width: 44rem), (max-height: 30rem) {
  .countdown, .no-countdown {
    position: fixed;
    inset: var(--top-bar) 0 auto;
    z-index: 5;
    display: flex;
    align-items: center;
    justify-content: center;
    max-width: none;
    height: 2rem;
    margin: 0;
    border-radius: 0;
  }
  .no-countdown { border-bottom: 1px solid var(--border); background: var(--card); color: var(--muted-foreground); font-size: .85rem }
  .board-header:has(.countdown, .no-countdown) { padding-top: 1.5rem }
  :root:has(.countdown, .no-countdown) { scroll-padding-top: calc(var(--top-bar) + 2.5rem) }
}

/* The tables of rounds, in which each player has an equal share of the width */
.rounds table { table-layout: fixed; width: 100% }
.rounds :is(th, td) { padding-inline: .3rem }
.rounds th:not(.player) { width: 4.5em }
.rounds th.player .player-name { justify-content: end }
.cell-label { display: none }

@media (44rem < width <= 56rem) {
  .rounds:has(th.player:nth-child(n+8)) :is(th, td) { font-size: .78rem }
}

/* On a phone each round is a card, with four cells to a line, and each cell has its own label. */
@media (max-width: 44rem) {
  .rounds thead { display: none }
  .rounds :is(table, tbody) { display: block }
  .rounds tbody tr { display: grid; grid-template-columns: repeat(4, minmax(0, 1fr)); gap: .25rem; height: auto; padding: .75rem 0; border-bottom: 1px solid var(--border) }
  .rounds tbody td { display: block; height: auto; padding: .2rem .3rem; border: 0; text-align: start }
  .rounds td.player { border-radius: .5rem; background: var(--card); box-shadow: inset 0 0 0 1px var(--border) }
  .rounds .planted { font-size: .85rem }
  .plantings .rounds td:first-child { grid-column: 1 / -1 }
  .rounds td:first-child { font-weight: 800 }
  .plantings .rounds td:first-child .cell-label { display: inline-block; margin-inline-end: .3em; font: inherit; color: inherit }
  .cell-label { display: block; color: var(--muted-foreground); font-size: .8rem; font-weight: 400 }
}

/* The end of a game */
.winners { display: grid; gap: 1rem; place-content: center; justify-items: center; min-height: 18rem; text-align: center }
.winners > svg { width: 5rem; height: 5rem; color: var(--lemon) }
.winners h2 { margin: 0; font-size: 2.25rem; line-height: 1.15; overflow-wrap: anywhere }
.standings > li { flex-wrap: nowrap }
.standings .row { flex-wrap: nowrap; gap: .4rem }
.standings strong { white-space: nowrap; text-align: end }
.place { display: grid; place-items: center; flex: none; width: 1.75rem; height: 1.75rem; border-radius: 50%; font-weight: 800 }
.place.first { background: var(--lemon); color: var(--plum) }
.planted { display: inline-flex; flex-wrap: wrap; vertical-align: middle }
.planted > span { display: flex }

.dead-end { display: grid; justify-items: center; gap: 1.25rem; max-width: 32rem; margin: 3rem auto; padding: 1rem; text-align: center }
.dead-end .mouth { max-width: 9rem }
.dead-end h1 { margin: 0; font-size: 1.4rem }

/* Signing in */
.hero { display: grid; gap: .5rem; text-align: center }
.hero h1 { margin: 0; font-size: clamp(1.9rem, 5vw, 2.75rem); color: var(--lemon) }
.hero .mouth { max-width: min(19rem, 50vw) }
.way-in { align-self: center; width: 100%; max-width: 24rem; margin-inline: auto }
.sign-in { width: 100%; max-width: 24rem; margin-inline: auto }
.signed-out { visibility: hidden }
.sign-in-again { width: 26rem; border: 0; background: none; box-shadow: none }
.sign-in-again[open] { display: grid; gap: 1rem }
.sign-in-again > .row { order: -1 }
.sign-in-again::backdrop { background: var(--background) }
fieldset[name=code] { display: contents }
