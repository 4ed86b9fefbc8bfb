.envelopes { display: flex; flex-wrap: wrap; gap: .5rem; margin: 0; padding: 0; list-style: none }

.envelopes li {
  display: grid;
  place-items: center;
  gap: .2rem;
  min-width: 5.5rem;
  margin: 0;
  padding: .7rem .8rem .5rem;
  border: 1.5px dashed var(--input);
  border-radius: 10px;
  color: var(--muted-foreground);
}

.envelopes :global(svg) { width: 1.5rem; height: 1.5rem }
.envelopes .sealed { border: 1.5px solid transparent; background: var(--found); color: var(--found-text); font-weight: 600 }
