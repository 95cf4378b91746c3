.caution { margin: 0.35rem var(--margin) 0; font: 1rem/1.4 var(--serif); text-align: center }

/* Any number of files may be refused, and the table still needs room. */
.caution.refused { flex: none; max-height: 22dvh; overflow: auto }
