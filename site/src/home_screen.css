.tiles { --tile-width: 24rem }
.potluck { position: relative; display: flex; align-items: start; gap: 1rem }
.potluck:hover { border-color: var(--ring) }
.potluck .stack { --gap: .5rem; min-width: 0 }
.potluck h3 { font-size: 1.3rem }
.potluck a { color: inherit; text-decoration: none }

/* The title's link covers the whole card. */
.potluck a::after { content: ""; position: absolute; inset: 0 }
.past .potluck { filter: grayscale(1) }
