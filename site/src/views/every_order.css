.every-order { display: grid; grid-template-columns: minmax(0, 1fr); gap: 0.75rem }

.findings p { max-width: 52rem; font-size: 0.95rem }

.orders :global(tr:has(.success)) { --row-background: var(--success-soft) }

.chain { display: flex; flex-wrap: wrap; align-items: center; gap: 0.25rem 0.35rem }

.chain [data-clause] {
  padding: 0.05rem 0.5rem;
  border-radius: 1rem;
  background: color-mix(in srgb, var(--clause) 9%, var(--card));
  color: var(--clause);
  font-size: 0.8rem;
  font-weight: 600;
}
