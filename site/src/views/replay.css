.replay {
  /* The room on each side of the clauses. The river's labels come and go with it. */
  --gutter: 8rem;
  display: grid;
  grid-template-columns: minmax(0, 1fr);
  gap: 0.75rem;
}

@media (width < 60rem) {
  .replay { --gutter: 0rem }
}

@media (width < 72rem) {
  .crowded { --gutter: 0rem }
}

/* The controls stay in reach while the table and the working are being read. */
.controls {
  position: sticky;
  top: 0;
  z-index: 5;
  display: flex;
  flex-wrap: wrap;
  align-items: center;
  gap: 0.4rem;
  margin-block: -0.5rem;
  padding-block: 0.5rem;
  background: var(--paper);
}

.progress { margin-inline-start: 0.5rem; color: var(--muted-foreground) }
.hint { margin-inline-start: auto; color: var(--muted-foreground) }

.departing .try-all { margin-inline-start: auto }

/* Every panel is marked, so that the working isn't taken for the caseworker's further down. */
.departing .panel { border: 1.5px dashed var(--warning) }

.panel.banner { display: flex; flex-wrap: wrap; align-items: center; background: var(--warning-soft) }
.banner div { flex: 1 1 20rem; min-width: 0; overflow-wrap: anywhere }

.stage { gap: 0 }

.balance { color: var(--muted-foreground); font-variant-numeric: tabular-nums; text-align: end }
.balance b { color: var(--foreground) }

.working h2 { color: var(--clause, inherit) }
.working ul { margin: 0 }

@media (width < 66rem) {
  .hint { display: none }
  .try-all { margin-inline-start: auto }
}

/* On a phone the controls keep to one row, and the working comes before the long list of items. */
@media (width < 46rem) {
  .progress, .try-all { display: none }
  .controls button { flex: auto; gap: 0.2rem; padding-inline: 0.35rem }
  .stage { gap: 0.75rem }
  .by-item { order: 1 }
}
