.page { outline: none }
main { display: grid; grid-template-columns: minmax(0, 1fr); gap: 1rem }

.top-bar {
  display: flex;
  flex-wrap: wrap;
  align-items: center;
  gap: 0.25rem 2.5rem;
  border-bottom: 1px solid var(--border);
}

.name {
  display: flex;
  align-items: center;
  gap: 0.5rem;
  color: var(--primary-text);
  font: 700 1.2rem var(--font-heading);
}

.screens { margin: 0; border: 0; box-shadow: none }

@media (width < 68rem) {
  .top-bar { column-gap: 0 }
  .screens { flex-basis: 100%; order: 1 }
}

@media (width < 30rem) {
  .name { font-size: 1rem }
  .top-bar :global(button.ghost) { padding-inline: 0.45rem }
}
