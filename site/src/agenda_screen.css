.whereabouts { display: grid; grid-template-columns: repeat(auto-fit, minmax(15rem, 1fr)); gap: .75rem }
.whereabouts > div { display: grid; align-content: start; padding: 1rem 1.25rem; border-radius: var(--radius); background: var(--secondary) }
.whereabouts > .current { background: var(--primary); color: var(--primary-foreground) }
.whereabouts b { font-size: 1.7rem; line-height: 1.3; overflow-wrap: anywhere }

/* On a phone, a turn's buttons go below it. */
.turn { flex-wrap: wrap; row-gap: .4rem }
.turn > div { flex: 1 1 12rem }
