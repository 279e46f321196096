.buffet-card { min-height: 12rem; padding: 1.5rem; border: 5px double var(--food); background: var(--card); text-align: center; break-inside: avoid }
.buffet-card small { letter-spacing: .08em; text-transform: uppercase }
.buffet-card h2 { font-size: 1.8rem }
