@import "stet/look";

@palette { color: #17655f; gray: warm }

:root {
  --font-heading: "Iowan Old Style", "Palatino Linotype", Georgia, "Liberation Serif", serif;
  --background: var(--card);
  --paper: light-dark(#f7f5f0, #151413);
  --payable: light-dark(#23857c, #3aa99e);
}

html, body { background: var(--paper) }

h1, h2, h3, p { margin: 0 }
h1, h2, h3 { font-family: var(--font-heading); letter-spacing: 0 }
h1 { font-size: clamp(1.35rem, 4vw, 1.9rem); line-height: 1.15; overflow-wrap: anywhere }
h2 { font-size: 1.35rem }
h3 { font-size: 1.15rem }

/* A clause has the same colour wherever it appears. */
[data-clause="wear"] { --clause: light-dark(#9a6208, #e5b04e) }
[data-clause="limits"] { --clause: light-dark(#6d4bb8, #b59cf0) }
[data-clause="underinsurance"] { --clause: light-dark(#2563ad, #7db4f2) }
[data-clause="excess"] { --clause: light-dark(#b63a56, #f08ba1) }
[data-clause="sum_insured"] { --clause: light-dark(#44770c, #a6d45f) }
[data-clause="extra"] { --clause: light-dark(#57534e, #c4bfb8) }

.page {
  display: grid;
  grid-template-columns: minmax(0, 1fr);
  gap: 1rem;
  max-width: 76rem;
  margin-inline: auto;
  padding: 0.75rem clamp(0.75rem, 3vw, 2rem) 4rem;
}

.panel {
  display: grid;
  grid-template-columns: minmax(0, 1fr);
  align-content: start;
  gap: 0.75rem;
  padding: clamp(0.75rem, 2vw, 1.25rem);
  border: 1px solid var(--border);
  border-radius: 0.75rem;
  background: var(--card);
  overflow-wrap: break-word;
}

/* This names the offer's line, in the river and among the dots. Each puts it in its place. */
.offer-tag {
  position: absolute;
  padding: 0 0.4rem;
  border-radius: 0.25rem;
  background: var(--foreground);
  color: var(--card);
  font-size: 0.75rem;
}

@media print {
  html, body { background: none }

  /* The letter is printed by itself. */
  .page:has(.letter) :is(.top-bar, .summary) { display: none }
}
