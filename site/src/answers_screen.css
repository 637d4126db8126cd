dl { display: block; margin: 0 }
dt { font-size: .8rem; color: var(--muted-foreground) }
dd { margin: 0 }
dd + dt { margin-top: .5rem }
