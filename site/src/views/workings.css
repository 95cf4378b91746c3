.finding { color: var(--foreground); font: 1.1rem/1.45 var(--serif) }

dl { display: grid; grid-template-columns: 1fr 1fr; gap: 0.75rem }

dl > div {
  display: block;
  padding: 0.75rem 1rem;
  border-radius: var(--radius);
  background: var(--wash);
}

dt { color: var(--foreground); overflow-wrap: anywhere }
dd { margin: 0; color: var(--muted-foreground) }
b { color: var(--foreground); font: 2rem var(--serif) }

.work td { color: var(--muted-foreground) }
.work .number { text-align: end }
.work cite { display: block; padding-left: 1.25rem }
