.clock { display: flex; flex-wrap: wrap; align-items: center; gap: .5rem .75rem; min-height: 2rem }
.time { display: flex; align-items: center; gap: .4rem; font-size: .85rem; color: var(--muted-foreground) }
.overdue { color: var(--fails-text) }
