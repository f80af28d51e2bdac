.every-order { display: grid; grid-template-columns: minmax(0, 1fr); gap: 0.75rem }

.findings p { max-width: 52rem; font-size: 0.95rem }

.orders :global(tr:has(.success)) { --row-background: var(--success-soft) }
