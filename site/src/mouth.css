.mouth { display: block; width: 100%; max-width: 21rem; margin-inline: auto }
.chip { width: 1.75em; height: 1.75em; flex: none }

.lips { fill: #ee1f57 }
.throat { fill: #17041d }
.teeth { fill: #fff }
.tongue { fill: #ff85b0; stroke: #f2619a; stroke-width: 3 }
.gaps, .gloss, .groove { fill: none; stroke-linecap: round }
.gaps { stroke: #dccbe2; stroke-width: 2 }
.gloss { stroke: #ff8aa8; stroke-width: 6 }
.groove { stroke: #f2619a; stroke-width: 5 }

.grain path, .burst path { stroke: var(--plum); stroke-width: 1.2; stroke-linejoin: round }
.grain path { fill: var(--candy, #fff) }
.grain text { fill: var(--plum); font: 800 10px var(--font-sans); text-anchor: middle; dominant-baseline: central }
.burst path { fill: #ff7a1a }
.burst circle { fill: #fff6c9 }

@media (prefers-reduced-motion: no-preference) {
  .mouth .grain { animation: fizz 1.4s calc(var(--order) * -.37s) ease-in-out infinite }
  .mouth .burst { animation: pop .45s calc(var(--order) * 70ms) ease-out backwards }
}

@keyframes fizz {
  0%, 100% { transform: rotate(-7deg) }
  50% { transform: translateY(-1px) rotate(7deg) }
}

@keyframes pop {
  from { transform: scale(.3) }
  60% { transform: scale(1.9) rotate(25deg) }
}
