.choices { display: grid; grid-template-columns: repeat(auto-fill, minmax(8rem, 1fr)); gap: .5rem }
.choices label { margin: 0; padding: .65rem .75rem; border: 1px solid var(--border); border-radius: var(--radius); cursor: pointer; text-transform: capitalize }
.choices label:has(:checked) { border-color: var(--ring); background: var(--selected) }
.explanations small.warning { color: var(--warning) }
.explanations details { padding: 0; border: 0 }
.explanations summary { padding-block: .15rem; color: var(--muted-foreground); font-weight: 400 }
