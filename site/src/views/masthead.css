header {
  display: grid;
  grid-template-columns: 1fr minmax(12rem, 20rem) 1fr;
  align-items: center;
  gap: 0.25rem 1.5rem;
  padding: 1rem var(--margin) 0.25rem;
}

h1 { margin: 0; font: 1.3rem/1.15 var(--serif); letter-spacing: 0 }
h1 em { color: var(--primary-text); white-space: nowrap }

.actions, .backups { display: flex; justify-content: flex-end; gap: 0 0.25rem; white-space: nowrap }
.actions { flex-wrap: wrap }

form { display: block; position: relative }
form button { position: absolute; right: 0; bottom: 0.3rem; color: var(--muted-foreground) }

input {
  width: 100%;
  height: 2.9rem;
  padding: 0 2.4rem;
  border: 0;
  border-bottom: 1px solid var(--input);
  border-radius: 0;
  outline: 0;
  background: none;
  box-shadow: none;
  font: 1.8rem var(--serif);
  text-align: center;
}

input:focus { border-color: var(--primary); box-shadow: 0 1px var(--primary) }
input::placeholder { font-size: 1.1rem; font-style: italic }

@media (width < 52rem) {
  header { grid-template-columns: 1fr auto; gap: 0 0.5rem; padding-top: 0.6rem }
  h1 { font-size: 1.05rem }
  form { grid-area: 2 / 1 / 3 / -1 }
}
