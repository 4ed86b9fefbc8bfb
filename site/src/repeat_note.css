/* It has a row of its own in a .one-line. The look would take that away while it's empty, and the buttons would jump when it came. */
.repeat-note { position: static; flex-basis: 100%; order: 1; min-height: 1.25rem; margin: -.25rem 0 0; font-size: .87rem; line-height: 1.25rem }

/* On a phone the buttons may not fit beside the box, so they go below the note. */
@media (max-width: 30rem) {
  .repeat-note { order: 0 }
}
