.correction, .link-notice, .change-notice { display: flex; flex-wrap: wrap; align-items: center; gap: .5rem 1rem }
:is(.correction, .link-notice, .change-notice) > div { flex: 1 1 18rem; display: grid; overflow-wrap: anywhere }
.change-notice.out-of-touch { color: var(--muted-foreground) }
.status-now { display: flex; flex-wrap: wrap; align-items: center; gap: .25rem .5rem; margin-block: .2rem }
