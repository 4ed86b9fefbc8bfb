.score-list { display: grid; gap: .7rem; margin: 0; padding: 0; list-style: none }
.score-list li { display: flex; align-items: center; gap: .6rem; min-height: 2.4rem; margin: 0 }

.rank { flex: none; width: 1.4rem; border-radius: 50%; text-align: center; font-size: .8rem; line-height: 1.4rem; color: var(--muted-foreground) }
.leader .rank { background: var(--gold); color: var(--ink); font-weight: 700 }

.who { display: grid; flex: 1; min-width: 0; line-height: 1.25 }
.who small, .away .name { color: var(--muted-foreground) }
.who .gain { color: var(--fits-text) }
.who .loss { color: var(--fails-text) }
.total { flex: none; font: 700 1.3rem var(--font-heading) }
