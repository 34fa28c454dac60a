.status-now { display: flex; flex-wrap: wrap; align-items: center; gap: .25rem .5rem; margin-block: .2rem }
