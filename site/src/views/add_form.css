textarea { height: 10rem; field-sizing: fixed; font: 1rem/1.4 var(--serif) }
p, form :global(.refused) { margin: 0; font-size: 0.82rem }

.names { display: grid; grid-template-columns: 1fr 1fr; align-items: start; gap: 0.75rem }
