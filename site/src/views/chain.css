.chain { display: flex; flex-wrap: wrap; align-items: center; gap: 0.25rem 0.35rem }

.chain [data-clause] {
  padding: 0.05rem 0.5rem;
  border-radius: 1rem;
  background: color-mix(in srgb, var(--clause) 9%, var(--card));
  color: var(--clause);
  font-size: 0.8rem;
  font-weight: 600;
}
