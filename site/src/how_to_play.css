.steps { display: grid; grid-template-columns: repeat(auto-fit, minmax(min(13rem, 100%), 1fr)); gap: 1.25rem 1.5rem; margin: 0; padding: 0; list-style: none; counter-reset: step }
.steps li { margin: 0; color: var(--muted-foreground); counter-increment: step }
.challenges { grid-column: 1 / -1 }
.steps strong { display: flex; align-items: center; gap: .55rem; margin-bottom: .4rem; font: 700 1.15rem var(--font-heading); color: var(--foreground) }

.steps strong::before {
  content: counter(step);
  flex: none;
  width: 1.7rem;
  border-radius: 50%;
  background: var(--gold);
  color: var(--ink);
  font: 700 .85rem / 1.7rem var(--font-sans);
  text-align: center;
}

.example { display: grid; grid-template-columns: repeat(auto-fit, minmax(min(26rem, 100%), 1fr)); gap: 1rem }
