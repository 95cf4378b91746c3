.panel {
  width: min(42rem, 100vw - 1.5rem);
  max-width: none;
  padding: 1.25rem clamp(1rem, 3vw, 2rem) 1.75rem;
  background: var(--background);
}

.panel.broad { width: min(58rem, 100vw - 1.5rem) }
.panel :global(h3) { margin: 0; font: italic 1.15rem var(--serif) }

header { display: flex; align-items: center; justify-content: space-between; gap: 1rem }
h2 { margin: 0; font: 1.6rem var(--serif); overflow-wrap: anywhere }

.broad :global(.halves) {
  display: grid;
  grid-template-columns: repeat(auto-fit, minmax(min(18rem, 100%), 1fr));
  gap: 2rem 2.5rem;
}
