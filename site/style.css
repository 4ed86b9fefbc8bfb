@import "stet/look";

@palette { color: #6b3fb5; gray: warm }

:root {
  --radius: 12px;
  --font-size: 15px;
  --font-heading: "Iowan Old Style", "Palatino Linotype", Palatino, Charter, Georgia, serif;
  --ink: #2a1b4d;
  --gold: #ffcf5c;
  --fits: light-dark(#d7f2df, #17402a);
  --fits-text: light-dark(#14562e, #a4e8bb);
  --fails: light-dark(#fbe0dd, #4a2020);
  --fails-text: light-dark(#8f231b, #f7b4ad);
  --found: light-dark(#ffedb8, #4d3a0c);
  --found-text: light-dark(#664700, #ffdf8f);
}

body { background: light-dark(#faf6ee, var(--background)) }
.card { overflow-wrap: anywhere }
h2 { font: 700 1.35rem / 1.25 var(--font-heading) }

.brand { display: flex; align-items: center; gap: .55rem; font: 700 1.25rem var(--font-heading); color: var(--foreground); text-decoration: none; white-space: nowrap }
.mark { display: grid; place-items: center; width: 2rem; height: 2rem; border-radius: 9px; background: #54348f; color: var(--gold) }
.mark svg { color: inherit }
.account-link { display: flex; text-decoration: none }

.invitation { justify-items: center; align-items: center; text-align: center; padding-block: 2.5rem }
.invitation > * { align-self: center; justify-content: center; margin-block: 0 }

.eyebrow { font-size: .78rem; font-weight: 600; letter-spacing: .09em; text-transform: uppercase }

/* A field with its buttons beside it. */
.one-line { display: flex; flex-wrap: wrap; align-items: end; gap: .5rem }
.one-line > :first-child { flex: 1 1 12rem; width: auto }
.one-line > div input { width: 100% }
form.one-line { align-items: start }

.faces { display: flex; flex-wrap: wrap; gap: .2rem }
.caution { flex: 1 1 16rem; align-self: center }
.members li { align-items: center; gap: .75rem }

.sign-in { width: 100%; max-width: 24rem; margin-inline: auto }
.sign-in button { width: 100% }
.signed-out { visibility: hidden }
.sign-in-again { width: 26rem; border: 0; background: none; box-shadow: none }
.sign-in-again[open] { display: grid; gap: 1rem }
.sign-in-again > .row { order: -1 }
.sign-in-again::backdrop { background: var(--background) }

/* All six columns of the score table have to fit on a phone, so the headings of its numbers stand on end. */
@media (max-width: 40rem) {
  .score-table :is(th, td) { min-width: 0; padding-inline: .3rem; font-size: .85rem }
  .score-table .player-name { max-width: 4.5rem; overflow: hidden; text-overflow: ellipsis }
  .score-table th button { padding-inline: 0; margin-inline: 0; gap: 0 }
  .score-table thead th { vertical-align: bottom; padding-bottom: .4rem }
  .score-table :is(th, td):not(:first-child) { text-align: center }
  .score-table thead th:not(:first-child) button { writing-mode: vertical-rl; rotate: 180deg; flex-direction: row; width: auto; height: auto }
}
