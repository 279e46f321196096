.dish { gap: .6rem }
.dish h3 { margin: 0 }
.dish.unfinished { border-style: dashed; border-color: var(--input); background: none }
.title, .foot { display: flex; align-items: start; justify-content: space-between; gap: .75rem }
.title .badge, .foot a { flex: none }
.foot { align-items: center; margin-top: auto }
