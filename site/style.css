@import "stet/look";

/* The build works out the page's colours from this one, which is brick. */
@palette { color: #a8452b; gray: warm }

:root {
  --font-heading: "Iowan Old Style", "Palatino Linotype", Palatino, Georgia, serif;
  --radius: 10px;
}

/* Each flat has the colour of its front door, wherever it's shown. */
.flat-1 { --door: light-dark(#1f6f8b, #63b6d3) }
.flat-2 { --door: light-dark(#96660a, #e2b452) }
.flat-3 { --door: light-dark(#74489d, #bb97de) }

main section { border-top: 1px solid var(--border) }
.columns { align-items: start }
.alert { max-width: none }
.list small { white-space: normal; overflow-wrap: anywhere }

/* Flats */
.house-form { max-width: none }
.flat-card { border-top: 4px solid var(--door) }
.flat-card { max-width: 34rem }
.notice { --gap: .6rem; padding-top: .8rem; border-top: 1px solid var(--border) }

/* Signing in */
.welcome {
  display: grid;
  grid-template-columns: repeat(auto-fit, minmax(min(20rem, 100%), 1fr));
  gap: 2rem 4rem;
  place-content: center;
  align-items: center;
  max-width: 58rem;
  min-height: 100dvh;
  margin-inline: auto;
  padding: 1.5rem;
}
.welcome h1 { font-size: 2.4rem }
.house { width: min(18rem, 60%) }
.house .roof { fill: light-dark(#4a3f3a, #85776f) }
.house .wall { fill: light-dark(#e9c9b4, #5c392c) }
.house .window, .house circle { fill: #fff6dc }
.house .door { fill: var(--door) }
.house text { fill: var(--background); font: 700 14px var(--font-heading); text-anchor: middle }
.sign-in { width: 100%; max-width: 24rem; margin-inline: auto }
.signed-out { visibility: hidden }
.sign-in-again { width: 26rem; border: 0; background: none; box-shadow: none }
.sign-in-again[open] { display: grid; gap: 1rem }
.sign-in-again > .row { order: -1 }
.sign-in-again::backdrop { background: var(--background) }

/* Small parts that several screens use */
.pair { display: grid; grid-template-columns: 1fr 1fr; gap: 1rem }
.sentence::first-letter { text-transform: uppercase }
.list:empty { display: none }
.facts { display: flex; flex-wrap: wrap; gap: .3rem 1rem; color: var(--muted-foreground) }
.facts > span, .flat-tag { display: inline-flex; align-items: center; gap: .35rem }
.flat-tag { color: var(--foreground) }
.flat-tag i { flex: none; width: .95rem; border-radius: .5rem .5rem 0 0; background: var(--door); color: var(--background); font: 700 .65rem / 1.15rem var(--font-sans); text-align: center }
.flat-tag i::before { content: attr(data-flat) }
.note { white-space: pre-line; overflow-wrap: anywhere }

/* Repairs */
.repair { --gap: .5rem }
.repair > p { margin-block: 0 }
.repair h3, .job-heading h1 { overflow-wrap: anywhere }
.repair .status { align-items: baseline; margin: .3rem 0 0; white-space: normal }
.repair h3 { font-size: 1.05rem }
.job-heading { display: grid; gap: .5rem }
.agenda { --column-width: 20rem; --gap: 2rem }
.agenda > section { --gap: .9rem }
.called-off { overflow-wrap: anywhere }
.finder { display: grid; grid-template-columns: minmax(0, 1fr) 23rem }
@media (width < 60rem) {
  .finder { grid-template-columns: minmax(0, 1fr) }
  .finder .choices { order: -1 }
}
.stretch { display: grid; grid-template-columns: 5.2rem 1fr auto; gap: .5rem; align-items: center; width: 100% }
.stretch > .form-error { grid-column: 1 / -1 }
.record small { display: block; color: var(--muted-foreground) }

/* Requests */
.request { --gap: .6rem; max-width: 46rem }
.request h3 { font-size: 1.05rem; overflow-wrap: anywhere }
.request > p, .asked { margin-block: 0 }
.yeses > li { align-items: center }
.asked > li { flex-wrap: wrap; align-items: center }
.asked > li > div:first-child { flex: 1 1 12rem }
.asked .segmented { flex: none }
.asked [aria-pressed="true"] { background: var(--primary); color: var(--primary-foreground) }
.ask { max-width: none }
.ask .columns, .progress .columns { --column-width: 19rem }
.asked-time { --gap: .6rem; max-width: 28rem }
.asked-time h3 { font-size: 1.05rem }
.asked-time .status { margin: 0; white-space: normal }
