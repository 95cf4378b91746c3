footer {
  display: grid;
  grid-template-columns: minmax(0, 1fr) auto minmax(0, 1fr);
  align-items: center;
  gap: 0.25rem 1rem;
  padding: 0.6rem var(--margin);
  border-top: 1px solid var(--border);
}

p { margin: 0; font-size: 0.82rem }

form { display: flex; flex-flow: row; align-items: center; gap: 0.375rem }
form :global(input) { width: 13rem }
form button, .bulk-key { flex: none }

.history {
  display: flex;
  grid-column: -2;
  align-items: center;
  justify-content: flex-end;
  gap: 0.25rem;
}

.history button { flex: none }
.news { overflow: hidden; text-overflow: ellipsis; white-space: nowrap }

@media (width < 52rem) {
  footer { grid-template-columns: auto minmax(0, 1fr); padding-bottom: 0.25rem }
  form { grid-area: 1 / 1 / 2 / -1 }
  form :global(input) { flex: 1; width: 0 }
}
