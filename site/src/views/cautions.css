.caution { margin: 0.35rem var(--margin) 0; font: 1rem/1.4 var(--serif); text-align: center }
