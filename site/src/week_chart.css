.week { --dates: 6.5rem; --lane: 1.35rem }
.week.editable { --lane: 2.5rem }

.hours { position: relative; height: 1.4rem; margin-left: var(--dates); margin-right: .5rem }
.hours span { position: absolute; translate: -50%; font-size: .72rem; color: var(--muted-foreground) }

.day { display: grid; grid-template-columns: var(--dates) 1fr; align-items: center; padding: .4rem .5rem .4rem 0; border-top: 1px solid var(--border) }
.date { margin: 0; font-size: .85rem; color: var(--muted-foreground) }
.date b { color: var(--foreground) }
.today .date b { color: var(--primary-text) }

.lanes { position: relative; display: grid; gap: 2px }
.lane {
  position: relative;
  height: var(--lane);
  background: linear-gradient(to right, var(--border) 1px, transparent 0) 0 0 / calc(100% / 14), color-mix(in srgb, var(--door) 5%, transparent);
  user-select: none;
}
.lane::before { content: attr(data-flat); position: absolute; right: calc(100% + .3rem); font-size: .68rem; font-weight: 700; line-height: var(--lane); color: var(--door) }
.editable .lane { cursor: cell; touch-action: pan-y }
.editable .lane::before { display: none }
.past { position: absolute; inset: 0 auto 0 0; border-right: 2px solid var(--primary); background: color-mix(in srgb, var(--muted-foreground) 16%, transparent); pointer-events: none }

.bar { position: absolute; inset-block: 0; display: flex; align-items: center; gap: .3rem; overflow: hidden; border-radius: 5px; font-size: .75rem; white-space: nowrap; container-type: inline-size }
.bar :global(svg) { flex: none; width: .85rem; height: .85rem }
.bar > :global(:first-child) { margin-left: .35rem }
@container (width < 6.2rem) { .bar > span { position: absolute; opacity: 0 } }
@container (width < 1.3rem) { .bar > :global(svg) { display: none } }

.offer { --tint: color-mix(in srgb, var(--door, var(--muted-foreground)) 22%, var(--card)); background: var(--tint); box-shadow: inset 0 0 0 1px var(--door, var(--muted-foreground)) }
.offer.by-key { background: repeating-linear-gradient(135deg, var(--tint) 0 4px, var(--card) 4px 8px) }
.booked { background: var(--foreground); color: var(--background) }
.booked.unconfirmed { background: var(--card); color: var(--foreground); outline: 1.5px dashed var(--foreground); outline-offset: -1.5px }
.booked span { overflow: hidden; text-overflow: ellipsis; font-weight: 600 }
.fits { position: relative; height: var(--lane) }
.fit { background: var(--success); color: var(--background); font-weight: 600 }
.dragged { background: var(--primary); color: var(--primary-foreground) }

.legend { display: flex; flex-wrap: wrap; gap: .4rem 1.1rem; margin: 0; padding: 0; list-style: none; font-size: .82rem; color: var(--muted-foreground) }
.legend li { display: flex; align-items: center; gap: .4rem; margin: 0 }
.swatch { width: 1.4rem; height: 1rem; border-radius: 4px }
.swatch.door { width: 1rem; border-radius: .5rem .5rem 0 0; background: var(--door); color: var(--background); font: 700 .65rem / 1.1rem var(--font-sans); text-align: center }

.week-picker { --gap: .4rem }
.week-picker h3 { margin: 0 0 0 .4rem }

@media (width < 40rem) {
  .week { --dates: 3.9rem }
  .hours span:nth-child(even) { display: none }
  .date { font-size: .72rem }
  .date b { display: block; font-size: .85rem }
}
