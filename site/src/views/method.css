section { display: flex; flex-direction: column; gap: 0.6rem }

p { margin: 0; color: var(--quiet-ink); font: 1rem/1.45 var(--serif) }

p:has(+ h3) { margin-bottom: 0.5rem }

ul { display: flex; flex-wrap: wrap; gap: 0.3rem; margin: 0 0 0.5rem; padding: 0; list-style: none }

li {
  margin: 0;
  padding: 0.1rem 0.5rem;
  border-radius: var(--radius);
  background: var(--wash);
  font: 1rem var(--serif);
}
