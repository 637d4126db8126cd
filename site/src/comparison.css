dl { display: grid; grid-template-columns: 1fr 1fr; gap: .75rem; margin: 0 }
dl > div { display: block; min-width: 0; padding-inline-start: .6rem; border-inline-start: 3px solid var(--side) }
dt { overflow: hidden; font-size: .8rem; color: var(--muted-foreground); text-overflow: ellipsis; white-space: nowrap }
dd { margin: 0 }
