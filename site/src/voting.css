.ballot { display: grid; margin: 0; padding: 0; list-style: none }
.ballot li { display: flex; flex-wrap: wrap; align-items: center; gap: .5rem 1rem; margin: 0; padding-block: .7rem; border-top: 1px solid var(--border) }

.candidate { flex: 0 1 13rem }
.candidate strong { display: block; font: 600 1.2rem / 1.25 var(--font-heading) }
.candidate small { color: var(--muted-foreground) }

.choices { display: flex; flex: 1 1 20rem; flex-wrap: wrap; gap: .5rem .75rem }
.lines { display: flex; align-items: center; gap: .3rem; white-space: nowrap }
.no { width: 2.3rem; padding-inline: 0 }
.choices button { border-radius: 2rem }
.choices [aria-pressed=true] { box-shadow: inset 0 0 0 2px currentColor }
.yes[aria-pressed=true] { background: var(--fits); color: var(--fits-text) }
.no[aria-pressed=true] { background: var(--fails); color: var(--fails-text) }
