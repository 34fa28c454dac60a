.timeline { --band: color-mix(in srgb, var(--primary) 11%, var(--card)); display: grid; gap: .75rem; margin: 0 }
figcaption { margin: 0; color: var(--foreground); font-size: inherit; font-weight: 600 }
.lanes { display: grid; grid-template-columns: fit-content(6rem) 1fr; align-items: center; column-gap: .9rem; padding-right: .4rem }
.name { overflow: hidden; text-overflow: ellipsis; white-space: nowrap }
.void { color: var(--muted-foreground); text-decoration: line-through }
.name.dimmed { color: var(--muted-foreground) }
.lane.dimmed > :is(.dot, .dot.echo, .thread) { opacity: .45 }
.lane { position: relative; height: 1.9rem }
.lane > * { position: absolute }
.band { top: 0; right: 0; bottom: 0; background: var(--band) }
.thread { top: 50%; border-top: 1px dashed var(--muted-foreground) }
.lane .dot { top: 50%; z-index: 1; translate: -50% -50% }
.lane .dot.echo { background: var(--card); opacity: 1 }
.axis { grid-column: 2; display: flex; justify-content: space-between; padding-top: .2rem }
.legend { display: flex; flex-wrap: wrap; gap: .25rem 1rem }
.legend span { display: flex; align-items: center; gap: .35rem }
.swatch { width: 1rem; height: .8rem; background: var(--band) }
