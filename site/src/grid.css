.grid-card { padding: .5rem clamp(.6rem, 2vw, 1.25rem) 1rem }
.guess-grid { width: 100%; table-layout: fixed }
.legend { margin-top: .75rem; font-size: .8rem }

th, td { padding: .45rem .15rem; text-align: center; vertical-align: middle; white-space: normal }
th:first-child { width: 32%; text-align: start }
.unwritten { color: color-mix(in srgb, var(--muted-foreground) 55%, transparent) }

.guess-text { display: block; font: 600 1.05rem / 1.25 var(--font-heading); color: var(--foreground) }
small { display: block; font-weight: 400; color: var(--muted-foreground) }
.mine small { color: var(--primary-text) }
th small.ruled { font-weight: 600; color: var(--fails-text) }
thead .ruled :global(svg) { color: inherit }
.missed-vote { font-style: italic }
.shut_out .guess-text { color: var(--muted-foreground); text-decoration: line-through 1px }
.points { font-size: 1.1rem; font-weight: 700; font-variant-numeric: tabular-nums }

.cell {
  display: flex;
  align-items: center;
  justify-content: center;
  gap: 0 .25rem;
  min-height: 2.3rem;
  border-radius: 8px;
  font-size: .82rem;
  font-weight: 600;
}

.fits { background: var(--fits); color: var(--fits-text) }
.fails { background: var(--fails); color: var(--fails-text) }
.found { background: var(--found); color: var(--found-text) }
.unjudged { font-weight: 400; color: var(--muted-foreground) }
.open { border: 1.5px dashed var(--border); color: var(--muted-foreground) }

@media (max-width: 40rem) {
  th, td { padding-inline: .08rem }
  thead th:last-child { width: 3rem }
  .fits, .fails { flex-direction: column; font-size: .7rem; line-height: 1.1; white-space: nowrap }
}
