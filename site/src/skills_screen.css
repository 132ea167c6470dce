.skill { padding-inline: .25rem; color: var(--muted-foreground) }
