.circle-header { display: flex; flex-wrap: wrap; align-items: center; justify-content: space-between; gap: .75rem }
h1 { overflow-wrap: anywhere }

.sections { display: flex; gap: .25rem }
.sections a { padding: .45rem .9rem; border-radius: 2rem; font-weight: 500; color: var(--muted-foreground); text-decoration: none }
.sections a:hover { color: var(--foreground) }
.sections a[aria-current] { background: var(--primary); color: var(--primary-foreground) }
