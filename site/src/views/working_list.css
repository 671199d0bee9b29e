.working { display: grid; grid-template-columns: auto 1fr; gap: .4rem .9rem; margin: 0; font-size: .9rem }
dt { color: var(--muted-foreground); font-weight: 600; white-space: nowrap }
dd { margin: 0 }
