.heading { --row-background: var(--background) }

.figures {
  display: grid;
  grid-template-columns: minmax(0, 1fr) 14rem minmax(0, 24rem) 10rem;
  align-items: center;
  gap: 0.25rem 1.25rem;
  margin-top: 0.6rem;
  padding: 0.45rem 0.75rem 0.45rem 0.5rem;
  border-radius: var(--radius);
  background: var(--wash);
}

.figures { --left-out: var(--quiet-ink) }
.figures:has(.leans, .mostly_one) { --left-out: var(--primary-text) }
.heading:not(.folded) .figures { margin-bottom: 0.35rem }

.title { display: flex; align-items: center; gap: 0.6rem }
.fold { display: flex; flex: 0 1 auto; align-items: center; gap: 0.3rem; width: auto; min-width: 0 }
.fold :global(svg) { flex: none; color: var(--muted-foreground); transition: rotate 0.15s }
.folded .fold :global(svg) { rotate: -90deg }
.name { overflow: hidden; font: 1.35rem var(--serif); text-overflow: ellipsis; white-space: nowrap }
.name.blank { color: var(--quiet-ink); font-style: italic }
.count { color: var(--muted-foreground); font: 1.35rem var(--serif) }

small {
  overflow: hidden;
  color: var(--muted-foreground);
  font-size: 0.78rem;
  text-overflow: ellipsis;
}

cite { color: var(--left-out); font-style: normal }

.spread { display: flex; align-items: center; gap: 0.6rem }
.strip { display: flex; flex: none; width: 6.5rem; height: 1.9rem }

.strip span {
  display: flex;
  flex: 1;
  align-items: end;
  border-bottom: 1px solid var(--pencil);
  scale: 0.8 1;
}

/* A gap would blur bars this narrow, and wash out their color. */
.strip.crowded span { scale: none }

.strip i { flex: 1; min-height: 2px; background: var(--pencil) }
.strip .biggest { --pencil: var(--left-out) }

.rates > div {
  display: grid;
  grid-template-columns: 5rem minmax(3.2rem, max-content) minmax(0, 1fr);
  align-items: center;
  gap: 0.45rem;
}

.rates b { font-variant-numeric: tabular-nums; font-weight: 600; text-align: right }
.gauge i { display: block; height: 0.35rem; border-radius: 1px; background: var(--pencil) }
.without .gauge i { background: var(--left-out) }

.verdict { justify-self: end; color: var(--muted-foreground); font: italic 1rem var(--serif) }
.verdict { text-decoration: underline dotted var(--pencil); text-underline-offset: 0.25em }
.verdict.leans, .verdict.mostly_one { color: var(--primary-text) }
.verdict.mostly_one { font-weight: 700 }

@media (width < 70rem) {
  .figures { grid-template-columns: minmax(0, 1fr) 6.5rem 19rem 9rem }
  .spread small { display: none }
}

@media (width < 52rem) {
  .figures { grid-template-columns: 5rem minmax(0, 1fr) auto; column-gap: 0.75rem }
  .title { grid-area: 1 / 1 / 2 / 3 }
  .verdict { grid-area: 1 / 3 }
  .strip { width: 5rem }
  .rates { grid-column: 2 / -1 }
  .rates > div { grid-template-columns: 2rem minmax(2.8rem, max-content) minmax(0, 1fr) }
}
