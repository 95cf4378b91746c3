header {
  display: grid;
  grid-template-columns: 1fr auto;
  align-items: center;
  padding: 0.6rem var(--margin) 0.25rem;
}

h1 { margin: 0; font: 1.3rem/1.15 var(--serif); letter-spacing: 0 }
h1 em { color: var(--primary-text); white-space: nowrap }

.actions, .backups { display: flex; justify-content: flex-end; gap: 0 0.25rem; white-space: nowrap }

/* The search has a line of its own, since the buttons don't fit beside it while it's centered. */
form { display: block; position: relative; grid-area: 2 / 1 / 3 / -1; width: 20rem; margin: 0 auto }
form button { position: absolute; right: 0; bottom: 0.3rem; color: var(--muted-foreground) }

input {
  width: 100%;
  height: 2.9rem;
  padding: 0 2.4rem;
  border: 0;
  border-bottom: 1px solid var(--input);
  border-radius: 0;
  outline: 0;
  background: none;
  box-shadow: none;
  font: 1.8rem var(--serif);
  text-align: center;
}

input:focus { border-color: var(--primary); box-shadow: 0 1px var(--primary) }
input::placeholder { font-size: 1.1rem; font-style: italic }

@media (width < 52rem) {
  h1 { font-size: 1.05rem }
  form { width: 100% }
}

/* On a phone the buttons go under the title. Back up and Restore give up their arrows to fit. */
@media (width < 42rem) {
  header { grid-template-columns: minmax(0, 1fr) }
  h1 { margin-bottom: 0.4rem; text-align: center }
  form { grid-row: 3 }
  .actions { justify-content: space-between; gap: 0 }
  .actions :global(button) { padding-inline: 0.45rem }
  .backups { display: contents }
  .backups :global(svg) { display: none }
}
