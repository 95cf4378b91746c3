p { margin: 0; font-size: 0.82rem }
small { color: var(--muted-foreground); font: 0.75rem var(--font-sans) }

ul {
  max-height: 19rem;
  margin: 0.75rem 0;
  padding: 2px;
  overflow: auto;
  outline: 0;
  list-style: none;
}

li { display: flex; align-items: center; gap: 0.4rem; height: 2rem; margin: 0 }
li .number { min-width: 2.75rem; text-align: end }

.text-title, li :global(.text-author) {
  flex: 1;
  min-width: 0;
  padding: 0 0.3rem;
  border-color: transparent;
  background: none;
  box-shadow: none;
  font: 1rem var(--serif);
  text-overflow: ellipsis;
}

li :global(.text-author) { flex: 0.75; color: var(--quiet-ink) }
li :global(.text-author::placeholder) { color: var(--pencil); font: italic 0.9rem var(--serif) }
input.text-title:hover, li :global(.text-author:hover) { border-color: var(--input) }
