.portrait { --plate-size: clamp(10rem, 22vw, 16rem); align-items: center; justify-items: center; gap: .6rem; text-align: center }
.on-plate :global(svg) { color: var(--success) }
.on-plate.to-check :global(svg) { color: var(--warning) }
.on-plate .skip { color: var(--warning); font-weight: 600 }
.ruled-out { color: var(--muted-foreground) }
.ruled-out span { text-decoration: line-through }
.list:not(:has(li)) { display: none }
.portrait .row { justify-content: center }
