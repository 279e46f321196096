ol { display: grid; gap: .6rem; padding: 0; list-style: none }
.suggestion { display: flex; align-items: start; gap: .9rem; margin: 0; padding: .75rem }
.suggestion > .stack { align-self: center; min-width: 0 }
.suggestion.mine { border-color: var(--ring) }
.count { display: grid; flex: none; width: 3.6rem; padding-block: .35rem; border-radius: var(--radius); background: var(--selected); color: var(--primary-text); line-height: 1.1; text-align: center }
.count b { font: 700 1.5rem/1 var(--font-heading) }
.count small { color: inherit; font-size: .72rem; line-height: 1.2 }
.suggestion:first-child .count { background: var(--primary); color: var(--primary-foreground) }
