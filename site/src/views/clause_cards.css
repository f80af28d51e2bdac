.clause-cards {
  display: grid;
  grid-auto-columns: minmax(0, 1fr);
  grid-auto-flow: column;
  gap: 0.5rem;
  margin: 0 var(--gutter);
  padding: 0 0.25rem;
}

.clause-cards > :global(li) {
  position: relative;
  display: block;
  padding: 0;
  border: 0;
  background: none;
}

.clause-cards :global(button) { position: absolute; top: 0.35rem; right: 0.2rem; margin: 0 }

.clause-card {
  display: grid;
  padding: 0.55rem 0.75rem;
  border: 1.5px dashed var(--clause);
  border-radius: 0.5rem;
  background: var(--card);
  cursor: grab;
  font-variant-numeric: tabular-nums;
  transition: background-color 0.4s;
}

/* A departure's title may name an item, so it can take several lines. */
.fixed { list-style: none }
.fixed .clause-card { grid-template-rows: 1fr; height: 100%; cursor: auto }
.fixed .title { overflow-wrap: anywhere }

.applied { border-style: solid; background: color-mix(in srgb, var(--clause) 8%, var(--card)) }

.taken { color: var(--clause); font-size: 1.25rem; font-weight: 600 }
small { color: var(--muted-foreground) }

/* Five cards or six have smaller type, and take two rows on a tablet. */
.crowded .clause-card { padding-inline: 0.55rem }
.crowded .title { font-size: 0.8rem }
.crowded .taken { font-size: 1.05rem }

@media (46rem <= width < 57rem) {
  .clause-cards.crowded {
    grid-template-columns: repeat(3, minmax(0, 1fr));
    grid-auto-flow: row;
    margin-bottom: 0.75rem;
  }
}

@media (width < 46rem) {
  .clause-cards { grid-template-columns: repeat(2, minmax(0, 1fr)); grid-auto-flow: row; padding: 0 }
  .title { font-size: 0.8rem }
  .taken { font-size: 1.05rem }
}
