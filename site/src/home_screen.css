.circles { display: grid; grid-template-columns: repeat(auto-fill, minmax(min(19rem, 100%), 1fr)); gap: 1rem; margin: 0; padding: 0; list-style: none }
.circles li { position: relative; display: grid; grid-template-rows: auto 1fr; gap: .6rem; margin: 0 }
.circle:hover, .circles .my-move { border-color: var(--primary) }
.circles p, .circles h2 { margin: 0 }

/* The whole card is the link. */
.circles a { color: inherit; text-decoration: none }
.circles a::after { content: ""; position: absolute; inset: 0; z-index: 1 }

.latest-line { font: italic 1.15rem / 1.3 var(--font-heading) }
.state { justify-self: start; font-size: .88rem; color: var(--muted-foreground) }
.my-move .state { padding: .15rem .7rem; border-radius: 1rem; background: var(--gold); color: var(--ink); font-weight: 600 }

.new-circle { border: 1.5px dashed var(--input); background: none; box-shadow: none }
.new-circle form { align-content: start }
