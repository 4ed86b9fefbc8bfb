.book { display: grid; grid-template-columns: repeat(auto-fill, minmax(min(20rem, 100%), 1fr)); gap: 1rem; margin: 0; padding: 0; list-style: none }

.entry { display: grid; grid-template-rows: auto 1fr; gap: .8rem; margin: 0 }
.entry p { margin: 0 }
.eyebrow { color: var(--primary-text) }
blockquote { display: grid; align-content: start; gap: .25rem; margin: 0; padding: 0; border: 0; font: italic 1.2rem / 1.3 var(--font-heading); color: var(--foreground) }
strong { display: block; font: 700 1.5rem var(--font-heading); color: var(--primary-text) }

.past-riddle { width: 100%; max-width: 50rem; margin-inline: auto }
