.lost-contact { display: flex; align-items: center; gap: .75rem }
.lost-contact > :global(svg) { flex: none; width: 1.5rem; height: 1.5rem }
.lost-contact > div { display: grid }
.last-known { color: var(--foreground); font-size: .8rem; font-weight: 600; white-space: nowrap }
