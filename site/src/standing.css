.both-dates { display: flex; flex-wrap: wrap; column-gap: .3em; color: var(--muted-foreground) }
.both-dates span { white-space: nowrap }
