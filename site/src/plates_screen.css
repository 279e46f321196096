.overview { --column-width: 23rem }
.overview > .wide { flex-basis: 28rem }
.settings { display: grid; grid-template-columns: repeat(auto-fill, minmax(calc(var(--plate-size) + 1.5rem), 1fr)); gap: .5rem; --plate-size: 7.5rem }
.setting { display: grid; align-content: start; justify-items: center; padding: .75rem .25rem; border-radius: var(--radius); color: inherit; text-align: center; text-decoration: none }
.setting:hover { background: var(--secondary) }
.setting b { margin-top: .5rem }

@media (width < 40rem) { .settings { --plate-size: 5.25rem } }
