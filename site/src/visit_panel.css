.visit { display: grid; grid-template-columns: auto 1fr; gap: 1.25rem; align-items: start }
.visit > .stack { --gap: .6rem; min-width: 0 }
.visit.unconfirmed { border: 1px dashed var(--warning) }
.visit h3 { font-size: 1.1rem }
.visit h4 { font-size: 1rem; overflow-wrap: anywhere }

/* The date, as a leaf from a tear-off calendar. */
.leaf { display: grid; width: 4rem; padding-bottom: .3rem; overflow: hidden; border: 1px solid var(--border); border-radius: var(--radius); text-align: center; font-size: .78rem }
.leaf span:first-child { background: var(--primary); color: var(--primary-foreground); font-weight: 600 }
.unconfirmed .leaf span:first-child { background: var(--muted); color: var(--foreground) }
.leaf b { font: 700 1.8rem / 1.2 var(--font-heading) }

.ways-in { display: grid; grid-template-columns: auto 1fr; gap: .35rem 1.25rem; margin: 0; padding: .7rem .9rem; border-radius: var(--radius); background: var(--background); list-style: none }
.ways-in li { display: grid; grid-column: span 2; grid-template-columns: subgrid; margin: 0 }
.ways-in li > span:last-child, .way-in { display: flex; align-items: center; gap: .4rem }

@media (width < 40rem) {
  .visit { grid-template-columns: 1fr }
  .leaf { display: none }
}
