.welcome { display: grid; gap: 2.75rem; max-width: 68rem; margin-inline: auto; padding: clamp(1.25rem, 5vw, 3.5rem) 1.25rem }

.hero { display: grid; grid-template-columns: minmax(0, 1fr) 23rem; align-items: center; gap: 1.5rem 4rem }
.pitch { display: grid; justify-items: start; gap: 1.25rem }
.pitch p { margin: 0; font-size: 1.12rem }
.pitch p:not(.alert) { color: var(--muted-foreground) }

h1 { margin: 0; font: 700 clamp(2.2rem, 6vw, 3.8rem) / 1.05 var(--font-heading) }
em { color: var(--primary-text) }

@media (max-width: 52rem) {
  .hero { grid-template-columns: minmax(0, 1fr) }
}
