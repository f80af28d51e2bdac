.letter-page { display: grid; grid-template-columns: minmax(0, 1fr); align-items: start; gap: 0.75rem }

.panel.letter {
  display: block;
  padding: clamp(1rem, 5vw, 3.5rem) clamp(1rem, 7vw, 5.5rem);
  font: 1.05rem / 1.55 var(--font-heading);
}

.choice { padding-top: 0.75rem; border-top: 1px solid var(--border); overflow-wrap: anywhere }

.letter h2 { font-size: 1.7rem; line-height: 1.2 }
.letter h3 { margin-top: 1.75rem; break-after: avoid }
.letter p, .letter ul { margin-block: 0.6rem 0 }

@media screen and (width >= 56rem) {
  .letter-page { grid-template-columns: minmax(0, 1fr) 18rem }
  aside { position: sticky; top: 0.75rem; order: 1 }
}

@media print {
  .letter-page { display: block }
  aside.panel { display: none }
  .panel.letter { padding: 0; border: 0; font-size: 11pt }
}
