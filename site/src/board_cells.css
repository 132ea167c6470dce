.turn {
  display: flex; align-items: center; justify-content: start; gap: .5rem;
  flex: 1; min-width: 0; min-height: 3rem; padding: .25rem .5rem;
  border: 1px solid transparent; border-radius: var(--radius); text-align: start;
}
button.turn:hover { border-color: var(--ring) }
.words { display: grid; flex: 1; min-width: 0; line-height: 1.25 }
.words > * { overflow: hidden; text-overflow: ellipsis; white-space: nowrap }
.words b { font-weight: 550 }
.words small { font-size: .75rem }

.held { background: var(--secondary) }
.held.own { flex-wrap: wrap; row-gap: .25rem; border-color: var(--ring); background: var(--selected) }
.cover { flex-basis: 100%; margin-block-end: .25rem; background: var(--background) }
.held.worked { background: var(--success-soft) }
.open { border: 1px dashed var(--input); color: var(--primary-text) }
.open.renews { border-color: var(--caution); background: var(--warning-soft); color: var(--warning) }
.idle { border: 1px dashed var(--border); color: var(--muted-foreground) }
