.finished { align-items: start; padding: .8rem; border: 1px dashed var(--input); border-radius: var(--radius); cursor: pointer }
.finished:has(:checked) { border-style: solid; border-color: var(--ring); background: var(--selected) }
.finished input { margin-top: .2rem }
.finished small { display: block }
.advice li { flex-wrap: wrap; gap: 0 .6rem }
.advice .ticks { display: flex; flex: none; align-items: center; gap: .6rem; min-height: 2rem }
.advice .name { display: flex; flex: 1 1 auto; width: min-content; max-width: 100%; align-items: center; justify-content: start; gap: .15rem; min-height: 2rem; text-align: start; white-space: normal; overflow-wrap: break-word }
.advice .name span { min-width: 0 }
.advice .name :global(svg) { flex: none; color: var(--muted-foreground) }
.advice .notes { flex: 1 0 100% }
.advice .notes + :global(small) { color: var(--destructive) }
.advice .notes button { margin-top: .3rem }
.advice .closes { color: var(--success); font-weight: 600 }
.advice .unchecked { color: var(--warning) }
