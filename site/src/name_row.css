.offers { margin: 0; padding: .25rem; border: 1px solid var(--input); border-radius: var(--radius); list-style: none }
.offers li { margin: 0; padding: .5rem .6rem; border-radius: calc(var(--radius) - .25rem); cursor: pointer }
.offers li:hover, .offers li[aria-selected=true] { background: var(--selected) }
.offers li[aria-selected=true] { outline: 2px solid var(--ring); outline-offset: -2px }
