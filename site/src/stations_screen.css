.rating { display: inline-flex; align-items: center; gap: .5rem; vertical-align: middle; --lit: var(--primary) }
.rating.hard { --lit: var(--caution) }
.rating b { min-width: 2ch; font-weight: 600 }
.pips { display: flex; gap: 2px }
.pips i { width: .45rem; height: 1rem; border-radius: 2px; background: var(--track) }
.pips i.lit { background: var(--lit) }
