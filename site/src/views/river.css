.river {
  display: grid;
  grid-template: clamp(11rem, 20vw, 15rem) / var(--gutter) minmax(0, 1fr) var(--gutter);
}

.bank, .water { position: relative }
.water { display: flex }

/* The squares overlap a little, so that no seam shows between them. */
svg { flex: 1; min-width: 0; height: 100%; margin-inline-end: -1px }
.waiting { opacity: 0.35 }

.bands path { fill: color-mix(in srgb, var(--payable) 42%, var(--card)) }
.bands path:nth-child(even) { fill: color-mix(in srgb, var(--payable) 26%, var(--card)) }
.ribbons path { fill: var(--clause); fill-opacity: 0.85 }
.ribbons path:nth-child(even) { fill-opacity: 0.65 }

.name {
  position: absolute;
  inset-inline: 0 0.6rem;
  overflow: hidden;
  font-size: 0.85rem;
  text-align: end;
  text-overflow: ellipsis;
  translate: 0 -50%;
  white-space: nowrap;
}

.offer { position: absolute; inset-inline: 0; border-top: 1.5px dashed var(--foreground) }
.offer-tag { top: 0.3rem; right: 0.4rem }
.low .offer-tag { top: auto; bottom: 0.3rem }

.outflow {
  position: absolute;
  bottom: 0;
  display: grid;
  align-content: unsafe end;
  padding-inline-start: 0.5rem;
  border-inline-start: 5px solid var(--payable);
  white-space: nowrap;
}

.outflow small { color: var(--muted-foreground) }
.outflow b { color: var(--primary-text); font-size: 1.05rem }

/* A bank is as wide as the gutter that replay.css sets, and has no labels when that's dropped. */
.bank { container-type: inline-size }

@container (width = 0) {
  .bank > * { display: none }
}

@media (prefers-reduced-motion: no-preference) {
  path { transition: d 0.7s }
  svg { transition: opacity 0.7s }
  .outflow { transition: top 0.7s }
}
