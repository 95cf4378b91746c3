.astride { align-items: center }
.left, .right { display: flex; align-items: center }
.left { justify-content: flex-end }

span { padding: 0 0.6rem; font: italic 0.85rem var(--serif) }

button:hover, button[aria-pressed="true"] { color: var(--foreground) }

.notch {
  display: inline-flex;
  align-items: center;
  justify-content: center;
  min-width: min(2.1rem, 7.5vw);
  height: 1.7rem;
  min-height: 0;
  padding: 0 0.35rem;
  border-radius: var(--radius);
}

.notch:hover { background: var(--wash) }
.notch[aria-pressed="true"] { background: var(--wash); color: var(--sorted); font-weight: 700 }
