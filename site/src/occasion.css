.date-tile { flex: none; width: 3.75rem; overflow: hidden; border: 1px solid var(--border); border-radius: var(--radius); background: var(--card); text-align: center }
.date-tile small { display: block; background: var(--primary); color: var(--primary-foreground); font-weight: 600; letter-spacing: .06em; text-transform: uppercase }
.date-tile b { font: 700 1.75rem/2.6rem var(--font-heading) }

.facts { display: flex; flex-wrap: wrap; gap: .2rem 1.1rem; margin: 0; padding: 0; list-style: none; color: var(--muted-foreground) }
.facts li { display: flex; align-items: center; gap: .35rem; margin: 0 }
