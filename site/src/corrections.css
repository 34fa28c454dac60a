.correction, .link-notice { display: flex; flex-wrap: wrap; align-items: center; gap: .5rem 1rem }
:is(.correction, .link-notice) > div { flex: 1 1 18rem; display: grid; overflow-wrap: anywhere }
