.spread { --dot: clamp(0.6rem, 2.2vw, 1.35rem); margin: 0 }

.plot {
  position: relative;
  height: calc((var(--tallest) + 1) * (var(--dot) + 5px) + 2.5rem);
  margin-inline: 1.25rem;
  border-bottom: 1.5px solid var(--input);
}

.dot {
  position: absolute;
  bottom: calc(var(--height) * (var(--dot) + 5px) + 5px);
  display: grid;
  place-content: center;
  width: var(--dot);
  min-width: 0;
  height: var(--dot);
  min-height: 0;
  padding: 0;
  border-radius: 50%;
  background: var(--input);
  font-size: calc(var(--dot) * 0.65);
  translate: -50% 0;
}

.counted { --dot: 1.6rem }
.counted .dot { background: var(--muted-foreground); color: var(--card); font-size: 0.75rem; font-weight: 600 }

.spread .dot:hover { background: var(--foreground) }
.spread .dot.explains { background: var(--success); color: var(--card) }
.dot.current { box-shadow: 0 0 0 2px var(--card), 0 0 0 4px var(--primary-text) }

.offer { position: absolute; inset-block: 0; border-left: 1.5px dashed var(--foreground) }
.offer-tag { translate: -50% 0; white-space: nowrap }

.ends { display: flex; justify-content: space-between; margin-top: 0.25rem; font-size: 0.8rem }
figcaption { color: var(--muted-foreground); font-size: 0.8rem; text-align: center }
