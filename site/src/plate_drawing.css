.plate { display: block; flex: none; width: var(--plate-size, 7rem); height: auto; filter: drop-shadow(0 2px 3px rgb(60 40 10 / .18)) }
.rim { fill: light-dark(#fff, #37332d); stroke: light-dark(#e6dfd0, #4a453d); stroke-width: .6 }
.band { fill: none; stroke: light-dark(#b9c8de, #59667a); stroke-width: 1 }
.well { fill: light-dark(#f8f5ee, #2c2924) }
text { fill: var(--input); font: 700 32px var(--font-heading); text-anchor: middle }
.full .bowl { fill: var(--food); stroke: color-mix(in srgb, var(--food) 40%, transparent); stroke-width: 2 }
.to-check .bowl { fill: color-mix(in srgb, var(--food) 30%, transparent); stroke: var(--food); stroke-width: 1.3 }
.gap .bowl { fill: none; stroke: var(--food); stroke-width: 1.3; stroke-dasharray: 3 2.6; stroke-linecap: round }
.garnish { fill: rgb(255 255 255 / .6) }
.question-mark { fill: none; stroke: var(--foreground); stroke-width: 2.2; stroke-linecap: round }
