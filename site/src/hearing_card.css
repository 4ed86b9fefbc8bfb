.hearing p, .hearing h2 { margin: 0 }
.mine { border-color: var(--primary); box-shadow: 0 0 0 3px color-mix(in srgb, var(--primary) 18%, transparent) }

.sides { display: grid; grid-template-columns: fit-content(35%) minmax(0, 1fr); align-items: baseline; gap: .4rem 1rem; margin: 0 }
.sides dt { font-size: .85rem; color: var(--muted-foreground) }
.sides dd { margin: 0 }
.quoted { font: italic 1.15rem / 1.3 var(--font-heading) }

.awaited { font-weight: 600 }
.time-left { display: flex; align-items: center; gap: .4rem }
