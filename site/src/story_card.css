.story { --face: 1.75rem; --step: 2rem; --pad: .5rem; --line: 2px solid color-mix(in srgb, var(--muted-foreground) 40%, var(--card)) }
.story { border: 1px solid var(--border); border-radius: var(--radius); background: var(--card); overflow: clip }
.story > header, .words > * { margin: 0 }
.story > header { display: flex; flex-wrap: wrap; align-items: center; gap: .25rem .6rem; padding: .65rem 1rem; background: var(--muted) }
.story.current > header { background: color-mix(in srgb, var(--ink) 8%, var(--card)) }
.story:not(.current) > header :global(.condition) { --ink: var(--muted-foreground) }
.story.untraced { border-style: dashed; border-color: var(--input) }
.standing { margin-inline-start: auto }
.overtakers { flex-basis: 100%; display: flex; flex-wrap: wrap; align-items: baseline; gap: 0 .6rem; margin: 0; color: var(--muted-foreground); overflow-wrap: anywhere }

ol { margin: 0; padding: .5rem 1rem; list-style: none }
li { display: flex; margin: 0; scroll-margin-top: 8rem }
.telling { flex: 1; min-width: 0; display: flex; flex-wrap: wrap; align-items: start; gap: .35rem 1rem; padding: var(--pad) 0 var(--pad) .6rem }
.words { flex: 1 1 15rem; display: grid; gap: .15rem; padding-top: .15rem; overflow-wrap: anywhere }
.marked .who, .marked .note { color: var(--muted-foreground); text-decoration: line-through }
.mark { display: flex; gap: .35rem; color: var(--caution); font-weight: 500 }
.traced { display: flex; gap: .35rem; color: var(--primary-text) }
.words p > :global(svg) { flex: none; margin-top: .2em }
.buttons { display: flex; flex-wrap: wrap; gap: .25rem }

/* Each line runs down from the middle of a teller's face, and turns into their listener's. */
.face, .rail { position: relative; flex: none }
.face { padding-top: var(--pad) }
.face :global(.avatar) { display: grid; width: var(--face); height: var(--face) }
.rail { width: var(--step) }
.through::before, .tee::before, .tee::after, .elbow::after, .has-listeners .face::before {
  content: ""; position: absolute; top: 0; bottom: 0; left: calc(var(--face) / 2 - 1px); border-left: var(--line);
}
.tee::after, .elbow::after { right: 0; height: calc(var(--pad) + var(--face) / 2); border-bottom: var(--line); border-bottom-left-radius: .6rem }
.has-listeners .face::before { top: calc(var(--pad) + var(--face)) }

@media (max-width: 40rem) {
  .story { --face: 1.5rem; --step: 1.2rem }
  .story > header, ol { padding-inline: .65rem }
  .standing { margin-inline-start: 0 }
}
