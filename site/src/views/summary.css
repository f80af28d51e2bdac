.summary {
  display: flex;
  flex-wrap: wrap;
  justify-content: space-between;
  gap: 0.75rem 2rem;
}

hgroup { flex: 1 1 18rem; min-width: 0; overflow-wrap: anywhere }
hgroup p, dt { margin: 0; color: var(--muted-foreground); font-size: 0.8rem }
hgroup .question { margin-top: 0.15rem; font-size: 0.9rem }

dl { display: flex; flex-wrap: wrap; gap: 0.25rem clamp(0.75rem, 3vw, 2.25rem); margin: 0 }
dl > div { display: block }
dd { margin: 0 }

.figure {
  font-size: clamp(1.05rem, 2.4vw, 1.5rem);
  font-variant-numeric: tabular-nums;
  font-weight: 600;
}

/* The least width keeps the figures still as the verdict changes. */
.pays { min-width: 10.5rem }
.pays .figure { color: var(--primary-text) }
