.back { display: flex; align-items: center; gap: .35rem; width: fit-content; text-decoration: none }
h1 { overflow-wrap: anywhere }
.trail { display: grid; grid-template-columns: 23rem minmax(0, 1fr); gap: 2rem; align-items: start }
.verdict { display: grid; gap: .75rem; justify-items: start; background: color-mix(in srgb, var(--ink) 4%, var(--card)) }
.verdict > :global(*) { margin: 0 }
.headline { margin: 0; font-size: 1.85rem; line-height: 1.1 }

@media (max-width: 60rem) {
  .trail { grid-template-columns: minmax(0, 1fr); gap: 1.25rem }
}

/* These are pressed outdoors, with wet hands. */
@media (max-width: 40rem) {
  .posting { width: 100% }
  .posting button { flex: 1; min-height: 3rem }
}
