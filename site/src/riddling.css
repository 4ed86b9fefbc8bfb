.standing { display: flex; flex-wrap: wrap; gap: .4rem; margin: 0; padding: 0; list-style: none }
.standing li { margin: 0; padding: .3rem .9rem; border-radius: 2rem; background: var(--fits); color: var(--fits-text); font: 600 1.1rem var(--font-heading) }

.near-misses { display: flex; flex-wrap: wrap; align-items: center; gap: .4rem; padding-top: .9rem; border-top: 1px solid var(--border) }
.near-misses button { max-width: 100%; white-space: normal }
