.finished { align-items: start; padding: .8rem; border: 1px dashed var(--input); border-radius: var(--radius); cursor: pointer }
.finished:has(:checked) { border-style: solid; border-color: var(--ring); background: var(--selected) }
.finished input { margin-top: .2rem }
.finished small { display: block }
.advice li { flex-wrap: wrap; gap: .3rem .6rem }
.advice label { flex: none }
.advice .name { display: flex; flex: 1 1 0; align-items: center; justify-content: start; gap: .15rem; min-width: 5rem; min-height: 2rem; text-align: start; white-space: normal }
.advice .name :global(svg) { flex: none; color: var(--muted-foreground) }
.advice .notes { flex: 1 0 100% }
.advice .notes:not(:has(*)) { display: none }
.advice .notes button { margin-top: .3rem }
.advice .closes { color: var(--success); font-weight: 600 }
.advice .unknown { color: var(--warning) }
