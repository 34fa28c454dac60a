.found { display: grid; gap: .35rem }
.found > * { margin: 0 }
.out-of-touch :is(.total, .hit, .hit a) { color: var(--muted-foreground) }
.total, .title, .said { display: flex; flex-wrap: wrap; align-items: center; gap: 0 .6rem }

/* The link covers its whole result. */
.hit { position: relative }
.hit a::after { content: ""; position: absolute; inset: 0 }

/* A report may be days old, so it has no green or red to pass for its place's condition now. */
.said :global(.condition) { --ink: currentColor }
.marked :is(.said, .who, .note) { color: var(--muted-foreground) }
.marked :is(.who, .note) { text-decoration: line-through }
.mark { display: flex; gap: .35rem; color: var(--caution); font-weight: 500 }
.mark > :global(svg) { flex: none; margin-top: .2em }
