/* The theme, what several views share, and the views that need only a few rules. A view that needs
   five or more has a file of its own, beside its .stet file in src/. */
@import "stet/look";

/* The build works out the page's colors from this one. */
@palette { color: #d81b72 }

:root {
  --font-size: 15px;
  --radius: 14px;
  --font-heading: ui-rounded, "Arial Rounded MT Bold", "Trebuchet MS", var(--font-sans);
  --background: light-dark(#fef6f9, #170f18);
  --card: light-dark(#fff, #201622);
  --plum: #2c0f3a;
  --lemon: #ffd93b;
  --top-bar: 3.25rem;  /* The look's own --look-bars also counts a phone's bottom bar. */
}

/* Each timer has its own color of candy. */
.now { --candy: var(--lemon) }
.next_round { --candy: #4fe0d2 }
.round_after { --candy: #b9a2ff }

/* Text and buttons */
h1, h2, .brand { font-family: var(--font-heading); font-weight: 800 }
h1, dialog h2 { overflow-wrap: anywhere }
.big-number { font: 800 4.5rem / 1 var(--font-heading); color: var(--primary-text) }
.scored { color: var(--primary-text); font-weight: 800 }
button.large, .button.large { width: 100%; height: auto; min-height: 3rem; white-space: normal; overflow-wrap: anywhere; font-size: 1.05rem; font-weight: 700 }
.stack > .large { margin-top: auto }

/* The frame of a screen */
main.flow:not(.narrow) { max-width: 68rem }
main.flow > section { border-top: 2px dotted color-mix(in srgb, var(--primary) 40%, transparent) }
.play-area { display: grid; grid-template-columns: repeat(auto-fit, minmax(min(21rem, 100%), 1fr)); gap: 1.25rem }
.play-area:focus, dialog h2:focus { outline: none }
.account-link { display: flex; align-items: center; gap: .5rem; color: inherit; text-decoration: none }
.account-link .wide-only { max-width: 12rem }
.signed-out { visibility: hidden }

/* The dark panel that the candy is shown on, in light mode too */
.stage {
  color-scheme: dark;
  color: #fff;
  background: radial-gradient(circle at 50% 30%, #5b1a6b, var(--plum) 75%);
  border-radius: calc(var(--radius) * 1.5);
  padding: 1.5rem;
}
.stage p { margin: 0 }
.stage button { background: #fff; color: var(--plum) }

/* Names, and the marks that go with them */
.name, .account-link .wide-only { min-width: 0; overflow: hidden; text-overflow: ellipsis; white-space: nowrap }
.player-name { display: flex }
.player-name > :first-child { overflow: hidden; text-overflow: ellipsis }
.name-number { flex: none; white-space: pre }
.stand-in { display: block; color: var(--muted-foreground); font-size: .75rem; font-style: italic; line-height: 1.2; white-space: nowrap }

/* Lists */
.list > li { align-items: center; gap: .6rem }
.list > li > div { min-width: 0 }
.list > li > div > small { white-space: normal }

/* An account's text has the whole width of its row, and its buttons go under that. */
.people > li > div { flex-basis: 100% }

/* On a small phone, a player's name needs their avatar's room. */
@media (max-width: 24rem) {
  .list > li > .avatar { display: none }
}

/* The welcome for a visitor */
.hero { display: grid; gap: .5rem; text-align: center }
.hero h1 { margin: 0; font-size: clamp(1.9rem, 5vw, 2.75rem); color: var(--lemon) }
.hero .mouth { max-width: min(19rem, 50vw) }
.way-in { align-self: center; width: 100%; max-width: 24rem; margin-inline: auto }

/* The form for a new game, and the record of finished ones */
.field-pair { display: grid; grid-template-columns: 1fr 1fr; gap: 1rem }
.past-games .stats { grid-template-columns: repeat(3, 1fr) }

/* The waiting room. A row with an avatar, a robot's name, its badge and "Remove" needs a column of
   21rem, so the players stay under the invitation until two of those fit. */
.columns:has(> .invitation) { --column-width: 21rem }
.invitation { display: grid; gap: 1rem; place-content: center; justify-items: center; min-height: 16rem }
.invitation .code {
  font: 800 clamp(2.25rem, 6vw, 3.5rem) / 1 var(--font-heading);
  letter-spacing: .12em;
  color: var(--lemon);
}

/* The notice that you're away */
.away-notice { display: flex; flex-wrap: wrap; align-items: center; justify-content: center; gap: .6rem 1.25rem; text-align: center }
.away-notice h2 { margin: 0 }

/* The grains of one move */
.planted { display: inline-flex; flex-wrap: wrap; vertical-align: middle }
.planted > span { display: flex }

/* The page for an error */
.dead-end { display: grid; justify-items: center; gap: 1.25rem; max-width: 32rem; margin: 3rem auto; padding: 1rem; text-align: center }
.dead-end .mouth { max-width: 9rem }
.dead-end h1 { margin: 0; font-size: 1.4rem }
