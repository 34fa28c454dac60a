.found { display: grid; gap: .35rem }
.found > * { margin: 0 }
.out-of-touch :is(.total, .hit, .hit a) { color: var(--muted-foreground) }
.total, .title { display: flex; flex-wrap: wrap; align-items: center; gap: 0 .6rem }

/* The link covers its whole result. */
.hit { position: relative }
.hit a::after { content: ""; position: absolute; inset: 0 }
.marked .who, .marked .note { color: var(--muted-foreground); text-decoration: line-through }
.marked :global(.condition) { --ink: var(--muted-foreground) }
.mark { display: flex; gap: .35rem; color: var(--caution); font-weight: 500 }
.mark > :global(svg) { flex: none; margin-top: .2em }
