h2 { margin: 0 }
.disputed { margin: 0; font: italic 1.15rem / 1.3 var(--font-heading); overflow-wrap: anywhere }
