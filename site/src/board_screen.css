.own-strain { padding: .6rem .9rem; background: var(--muted); box-shadow: none }
