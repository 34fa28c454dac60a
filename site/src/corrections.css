.correction, .link-notice, .change-notice, .reopening-notice, .folded-changes { display: flex; flex-wrap: wrap; align-items: center; gap: .5rem 1rem }
:is(.correction, .link-notice, .change-notice, .reopening-notice, .folded-changes) > div { flex: 1 1 18rem; display: grid; overflow-wrap: anywhere }
:is(.change-notice, .reopening-notice, .folded-changes).out-of-touch { color: var(--muted-foreground) }
.status-now { display: flex; flex-wrap: wrap; align-items: center; gap: .25rem .5rem; margin-block: .2rem }
