.notice-frame { display: flex; flex-wrap: wrap; align-items: center; gap: .5rem 1rem }
.notice-frame > div { flex: 1 1 18rem; display: grid; overflow-wrap: anywhere }
.notice-frame.out-of-touch { color: var(--muted-foreground) }
