.toolbar {
  display: flex;
  flex-wrap: wrap;
  align-items: center;
  justify-content: space-between;
  gap: 0.5rem;
  padding: 0.75rem var(--margin) 0.25rem;
}

.row { --gap: 0.375rem }

@media (width < 52rem) {
  .toolbar { padding-top: 0.25rem }
  .row { flex: auto; flex-wrap: nowrap; justify-content: space-between; min-width: 0 }
  .segmented button { padding-inline: 0.5rem }
}
