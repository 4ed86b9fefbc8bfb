.play { display: grid; grid-template-columns: minmax(0, 1fr) 18rem; align-items: start; gap: 1.25rem }

/* The panel lights up when the round needs something from this player. */
.turn.mine { border-color: var(--primary); box-shadow: 0 0 0 3px color-mix(in srgb, var(--primary) 18%, transparent) }

.sitting-out { display: flex; flex-wrap: wrap; align-items: center; justify-content: space-between; gap: .5rem }

@media (max-width: 56rem) {
  .play { grid-template-columns: minmax(0, 1fr) }
}
