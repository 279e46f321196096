@import "stet/look";

/* Herbs and crockery, on a linen cloth. */
@palette { color: #3f6b3a; gray: warm }

:root {
  --radius: .7rem;
  --font-size: 15px;
  --font-heading: "Iowan Old Style", "Palatino Linotype", Palatino, Georgia, "Liberation Serif", serif;
  --linen: light-dark(#fbf7ef, #171512);
}

body, .shell { background: var(--linen) }
main { overflow-wrap: anywhere }
h1, h2, h3 { font-family: var(--font-heading); letter-spacing: -.01em }
h1 { font-size: 2.1rem }
h2 { font-size: 1.45rem }
h3 { font-size: 1.2rem }
.brand { color: var(--primary-text); font: 700 1.2rem var(--font-heading) }
.stack > * { margin-block: 0 }
.list small { white-space: normal }

.tiles { display: grid; grid-template-columns: repeat(auto-fill, minmax(min(var(--tile-width, 19rem), 100%), 1fr)); gap: 1rem }
.pair { display: grid; grid-template-columns: repeat(auto-fit, minmax(9rem, 1fr)); gap: 1rem }
.tight { gap: .4rem }
.roomy { gap: 1.75rem }
.grow { flex: 1 1 14rem; align-self: center; min-width: 0; max-width: none; margin-block: 0 }
.top { align-items: start }
.prompt { display: flex; flex-wrap: wrap; align-items: center; gap: .75rem; padding: .8rem 1rem; border: 1px solid var(--warning-mark); border-radius: var(--radius); background: var(--warning-soft) }
.prompt .button { background: var(--card) }
.doubt, .list small.doubt { color: var(--warning); font-weight: 600 }
.reliance, .list small.reliance { color: var(--primary-text); font-weight: 600 }
.empty h1 { margin-bottom: .75rem; font-size: 1.6rem }
.single { max-width: 38rem }

.guest-list { --background: var(--card) }
@media (width >= 40rem) { .guest-list td { padding-block: .55rem } }

/* Each course has a color, which is its food on a plate. */
.course-0 { --food: #6fa04c }
.course-1 { --food: #d4613e }
.course-2 { --food: #e5ac35 }
.course-3 { --food: #a1528a }
.course-4 { --food: #4a9a94 }
.course-5 { --food: #9a6a45 }
.course-6 { --food: #e58b95 }
.course-7 { --food: #6473b8 }
.course-name::before { content: ""; display: inline-block; width: .6em; height: .6em; margin-inline-end: .4em; border-radius: 50%; background: var(--food) }

.welcome { --plate-size: clamp(7rem, 20vw, 11rem); display: grid; grid-template-columns: repeat(auto-fit, minmax(min(20rem, 100%), 1fr)); place-content: center; align-items: center; gap: 2.5rem; max-width: 62rem; min-height: 100dvh; margin-inline: auto; padding: 2rem 1.25rem }
.welcome h1 { font-size: clamp(2.3rem, 6vw, 3.3rem); line-height: 1.05 }
.lead { color: var(--muted-foreground); font-size: 1.15rem }

.sign-in { width: 100%; max-width: 24rem; margin-inline: auto }
.signed-out { visibility: hidden }
.sign-in-again { width: 26rem; border: 0; background: none; box-shadow: none }
.sign-in-again[open] { display: grid; gap: 1rem }
.sign-in-again > .row { order: -1 }
.sign-in-again::backdrop { background: var(--background) }
fieldset[name=code] { display: contents }

@media print {
  :root { --linen: #fff }
  .shell > header, .screen-only { display: none !important }
}
