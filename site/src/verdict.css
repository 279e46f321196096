.verdict { display: flex; flex-wrap: wrap; align-items: center; gap: 1rem 2rem }
.verdict h2 { font-size: 1.6rem }
.verdict .grow { flex-basis: 22rem }
.verdict.fed { border-color: var(--success-mark); background: var(--success-soft) }
.coverage { display: flex; flex-wrap: wrap; gap: .5rem }
.coverage a { display: grid; flex: 1 1 auto; padding: .5rem .85rem; border-radius: var(--radius); background: var(--linen); color: inherit; text-decoration: none }
.coverage a:hover { background: var(--accent) }
