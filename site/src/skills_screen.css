.skill { padding-inline: .25rem; color: var(--muted-foreground) }
.stats { grid-template-columns: repeat(3, minmax(0, 1fr)) }
