.contents { flex-basis: 100%; padding: .8rem; border-radius: var(--radius); background: var(--linen) }
