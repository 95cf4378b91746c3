.byline { margin: 0 0 0.5rem; font: italic 1.1rem var(--serif); overflow-wrap: anywhere }

.passage {
  color: var(--quiet-ink);
  font: 1.1rem/1.55 var(--serif);
  overflow-wrap: anywhere;
  white-space: pre-line;
}

mark {
  padding: 0 0.2rem;
  background: color-mix(in srgb, var(--sorted) 16%, transparent);
  color: var(--foreground);
  font-weight: 700;
  scroll-margin: 6rem;
}

.foot, .cuts { display: flex; flex-wrap: wrap; align-items: center; gap: 0.5rem }
.foot { justify-content: space-between }
