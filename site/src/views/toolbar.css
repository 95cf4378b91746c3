.toolbar {
  display: flex;
  flex-wrap: wrap;
  align-items: center;
  justify-content: space-between;
  gap: 0.5rem;
  padding: 0.75rem var(--margin) 0.25rem;
}

.row { --gap: 0.375rem }

/* Beside "Leave out", the box for filtering gives up some width before the filters take a line. */
.leave-out + .filters { flex: 1 1 28rem; flex-wrap: nowrap; justify-content: flex-end; min-width: 0 }

@media (width < 52rem) {
  .toolbar { padding-top: 0.25rem }
  .row { flex: auto; flex-wrap: nowrap; justify-content: space-between; min-width: 0 }
  .segmented button { padding-inline: 0.5rem }
  .leave-out { flex: none }
}

/* On a phone, that box goes beside "Leave out", and the three filters share the next line. */
@media (width < 32rem) {
  .leave-out + .filters { display: contents }
  .leave-out + .filters > :global(:first-child) { flex: 1 1 calc(100% - 12rem); max-width: none }
}
