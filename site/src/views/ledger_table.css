.ledger :global(tr:has(.total)) { --row-background: var(--muted); font-weight: 600 }

.taken { color: var(--clause) }

.bar {
  display: flex;
  width: 100%;
  min-width: clamp(3rem, 45vw - 20rem, 16rem);
  height: 0.85rem;
  overflow: hidden;
  border-radius: 3px;
  background: var(--muted);
}

.bar span { background: var(--payable) }

/* Stripes tell a deduction from what's payable without relying on colour. */
.bar [data-clause] {
  background: repeating-linear-gradient(
    135deg,
    var(--clause) 0 2px,
    color-mix(in srgb, var(--clause) 45%, var(--card)) 2px 4px
  );
}

/* Where there's room, an empty column is as wide as a full one, so a step doesn't jog the table. */
@media (width >= 72rem) {
  .taken, .muted { display: inline-block; min-width: 5rem }
}

/* On a tablet the bars give way, so that the figures fit. */
@media (40rem < width < 58rem) {
  .ledger :global(tr > :nth-child(2)) { display: none }
}

/* A departure may have a longer heading, or a sixth column. */
@media (width > 48rem) {
  .departing { --squeezed-padding: 0.35rem }
}

/* A crowded table takes its room from the bars, and then from the gaps and the names. */
.crowded .bar { min-width: clamp(3rem, 45vw - 28rem, 8rem) }

@media (48rem < width < 68rem) {
  .crowded :global(tr > :nth-child(2)) { display: none }
}

@media (48rem < width < 60rem) {
  .crowded { --squeezed-padding: 0.25rem }
  .crowded :global(tr > *) { font-size: 0.8rem }
}

/* Wherever that padding is set, the headings and names may wrap, but not a deduction. */
@container style(--squeezed-padding) {
  .ledger :global(tr > *) { min-width: 0; padding-inline: var(--squeezed-padding); white-space: normal }
  .taken { white-space: nowrap }
}

@media (prefers-reduced-motion: no-preference) {
  .bar span { transition: flex-grow 0.6s }
  .bar [data-clause] { animation: bite 0.6s }
}

@keyframes bite {
  from { flex-grow: 0 }
}
