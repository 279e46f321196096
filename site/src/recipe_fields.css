.finished { align-items: start; padding: .8rem; border: 1px dashed var(--input); border-radius: var(--radius); cursor: pointer }
.finished:has(:checked) { border-style: solid; border-color: var(--ring); background: var(--selected) }
.finished input { margin-top: .2rem }
.finished small { display: block }
.advice label { flex: none }
.advice .closes { color: var(--success); font-weight: 600 }
.advice .unknown { color: var(--warning) }
