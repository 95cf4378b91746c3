input {
  width: 100%;
  height: 1.6rem;
  min-height: 0;
  padding: 0 0.4rem;
  border: 0;
  outline-offset: -2px;
  background: none;
  box-shadow: none;
  font-size: 0.82rem;
  text-overflow: ellipsis;
}

input:hover, input:focus { background: var(--card) }
input:focus { outline: 1.5px solid var(--sorted) }
input::placeholder { color: var(--pencil); font: italic 0.9rem var(--serif) }

.note { color: var(--quiet-ink); font: italic 0.9rem var(--serif) }
:global(tr:not(:hover, :focus-within)) .note::placeholder { color: transparent }
