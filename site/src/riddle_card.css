.riddle {
  display: grid;
  gap: 1.1rem;
  padding: clamp(1.1rem, 3vw, 1.75rem);
  border-radius: calc(var(--radius) + 4px);
  background: radial-gradient(120% 140% at 100% 0, #54348f, var(--ink) 60%);
  color: #f7f1ff;
  overflow-wrap: anywhere;
}

header { display: flex; align-items: center; justify-content: space-between; gap: 1rem; margin: 0; color: #cdbcf0 }

p { margin: 0 }

.pips { display: flex; flex: none; gap: .3rem }
.pips span { width: 1.1rem; height: .3rem; border-radius: 1rem; background: #ffffff30 }
.pips .used { background: var(--gold) }

.verse { display: grid; gap: .5rem; margin: 0; padding: 0; list-style: none; counter-reset: line }

.verse li {
  display: grid;
  grid-template-columns: 1.6rem 1fr;
  align-items: baseline;
  margin: 0;
  font: italic clamp(1.15rem, 2.6vw, 1.5rem) / 1.3 var(--font-heading);
  color: #d5c8ef;
  counter-increment: line;
}

.verse li::before { content: counter(line); font: 700 .85rem var(--font-sans); color: var(--gold) }
.verse .newest { color: #fff }
.untrue { background: var(--fails); color: var(--fails-text); font: 600 .75rem var(--font-sans); vertical-align: middle; white-space: nowrap }

footer { display: flex; align-items: center; gap: .6rem; padding-top: 1rem; border-top: 1px solid #ffffff26; color: #cdbcf0 }
strong { color: var(--gold) }
.answer { flex-wrap: wrap; align-items: baseline }
.answer strong { font: 700 clamp(1.6rem, 4vw, 2.2rem) / 1.1 var(--font-heading) }

.outcome { flex-basis: 100% }

@media (prefers-reduced-motion: no-preference) {
  .verse li, .answer strong { animation: arrive .6s ease-out }
}

@keyframes arrive { from { opacity: 0; translate: 0 .4rem } }
