.station { display: grid; gap: .15rem; justify-items: start; white-space: normal }

.round { padding-block: .5rem }
.round strong { margin-inline-end: .5rem; color: var(--foreground) }
.round small { display: block; font-weight: 400 }
.round.now { box-shadow: inset 0 -3px var(--primary) }

.cell { display: flex; align-items: center; width: 100% }
.when { flex: 0 0 4.5rem; text-align: start }
