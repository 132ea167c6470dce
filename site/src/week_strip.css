.week { display: grid; grid-template-columns: auto repeat(7, minmax(0, 1fr)) auto; gap: .4rem; align-items: center }

.day {
  display: flex; flex-wrap: wrap; align-items: baseline; gap: .3rem;
  padding: .45rem .6rem .55rem; border: 1px solid var(--border); border-radius: var(--radius);
  color: inherit; text-decoration: none;
}
.day:hover { background: var(--muted) }
.day small { margin-inline-start: auto; color: inherit; opacity: .8 }
.day.closed { align-self: stretch; align-content: start; border-style: dashed }
.day.closed:not([aria-current]) { color: var(--muted-foreground) }
.fill { flex-basis: 100%; height: 4px; border-radius: 2px; overflow: hidden; background: var(--track) }
.fill i { display: block; height: 100%; background: var(--primary) }

.day[aria-current] { border-color: var(--primary); background: var(--primary); color: var(--primary-foreground) }
.day[aria-current] .fill { background: color-mix(in oklab, currentColor 30%, transparent) }
.day[aria-current] .fill i { background: currentColor }

@media (width < 62rem) {
  .day:not(.closed) small { display: none }
}

@media (width < 48rem) {
  .week { gap: 2px }
  .week > .icon { width: 1.75rem; min-width: 0 }
  .day { display: grid; gap: 0; padding: .3rem 2px; text-align: center; font-size: .75rem; border-color: transparent }
  .day b { font-size: 1rem }
  .day small { margin: 0; font-size: .6rem }
}
