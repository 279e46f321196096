.contents { margin-block: .3rem; padding: .8rem; border-radius: var(--radius); background: var(--linen) }
