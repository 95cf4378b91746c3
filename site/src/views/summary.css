.summary {
  margin: 0.35rem var(--margin) 0.25rem;
  color: var(--quiet-ink);
  font: 1rem/1.4 var(--serif);
  text-align: center;
}

button { font: inherit; font-style: italic }
