.tiles { display: grid; grid-template-columns: repeat(5, 1fr); gap: .75rem }
.tile {
  display: grid; justify-content: start; justify-items: start; gap: .1rem; padding: .75rem 1rem;
  border: 1px solid var(--border); border-radius: var(--radius); background: var(--card);
}
.tile:hover, .tile[aria-pressed=true] { background: color-mix(in srgb, var(--ink) 8%, var(--card)) }
.tile[aria-pressed=true] { border-color: var(--ink); box-shadow: inset 0 0 0 1px var(--ink) }
.tile b { font-size: 1.75rem; line-height: 1.15 }
.tile span { display: flex; align-items: center; gap: .35rem; color: var(--ink); font-weight: 600; white-space: nowrap }
.tile .meaning { color: var(--muted-foreground) }

.place-name { display: flex; align-items: center; gap: .75rem }
.place-name > :global(svg) { flex: none; width: 1.25rem; height: 1.25rem; color: var(--muted-foreground) }
.place-name > div, .answer { display: grid }
.rumors { max-width: 15rem; white-space: normal }
.standing { display: grid; justify-items: start }

@media (max-width: 56rem) {
  .tiles { display: flex; flex-wrap: wrap; gap: .4rem }
  .tile { display: flex; align-items: center; gap: .45rem; padding: .4rem .65rem }
  .tile b { font-size: 1rem }
  .tile .meaning { display: none }
}
