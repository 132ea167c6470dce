.gauge, .legend { --ink: var(--primary) }
.gauge { display: flex; align-items: center; gap: .5rem; width: 100% }
.gauge.nearly-full { --ink: var(--caution) }
.gauge.over { --ink: var(--destructive) }
.bar { display: flex; flex: 1; min-width: 4rem; height: .65rem; border-radius: 3px; overflow: hidden; background: var(--track) }
.worked { background: var(--ink) }
.booked { background: repeating-linear-gradient(135deg, var(--ink) 0 2px, color-mix(in oklab, var(--ink) 40%, transparent) 2px 5px) }
.figure { min-width: 3.6rem; text-align: end; white-space: nowrap; font-size: .8rem; font-variant-numeric: tabular-nums; color: var(--muted-foreground) }
.figure b { color: var(--foreground) }

.legend { display: flex; align-items: center; gap: .35rem }
.legend i { width: 1.25rem; height: .65rem; margin-inline-start: .5rem; border-radius: 3px }

.summary { display: grid; grid-template-columns: repeat(3, minmax(0, 1fr)); gap: 1.25rem }
.summary > div { display: block }
.summary dt { font-size: .8rem; color: var(--muted-foreground) }
.summary dd { margin: 0 }
.summary .gauge { flex-wrap: wrap; row-gap: .1rem }
.summary .figure { text-align: start }

.chips { display: inline-flex; gap: 3px; font-size: .72rem; font-weight: 500; white-space: nowrap }
.chips > span { padding: 0 .3rem; border-radius: 3px; background: var(--secondary); color: var(--muted-foreground) }
.chips > .hard { background: var(--warning-soft); color: var(--warning) }
