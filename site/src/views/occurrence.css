tr:is(:hover, :focus-within) { --row-background: var(--wash) }
.ticked { --row-background: color-mix(in srgb, var(--sorted) 10%, var(--background)) }

.source { color: var(--muted-foreground); font-size: 0.75rem }

.line {
  align-items: baseline;
  color: var(--quiet-ink);
  font: 1rem/1.75rem var(--serif);
  white-space: pre;
}

/* Each side keeps the end that's next to the word, and fades away at the other. */
.before, .after { display: flex; overflow: hidden }
.before { justify-content: flex-end }
.before:dir(ltr), .after:dir(rtl) { mask-image: linear-gradient(to right, transparent, #000 3rem) }
.after:dir(ltr), .before:dir(rtl) { mask-image: linear-gradient(to left, transparent, #000 3rem) }

.keyword:hover { text-decoration: underline }

.keyword {
  min-height: 0;
  padding: 0 0.3rem;
  color: var(--foreground);
  font: inherit;
  font-weight: 700;
}

mark { padding: 0; background: none; color: var(--sorted) }
