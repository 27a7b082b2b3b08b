.tray { display: grid; grid-template-columns: auto 1fr; gap: 0.75rem 2.5rem; align-items: center }
.headline { margin: 0; font: 2.3rem/1.15 var(--font-heading); letter-spacing: -0.02em }
.headline em { color: var(--held) }

.legend {
  display: flex;
  flex-wrap: wrap;
  gap: 0.2rem 0.9rem;
  margin: 0.5rem 0 0;
  padding: 0;
  list-style: none;
}
.legend li { font-size: 0.8rem; color: var(--muted-foreground); white-space: nowrap }
.legend b { margin-inline-start: 0.35rem; color: var(--foreground) }

.wall { display: flex; flex-wrap: wrap; gap: 2px }
.wall.few { --envelope: 28px; gap: 4px }
.wall.crowded { --envelope: 6px; gap: 1px }

/* The flap is a wedge of a conic gradient, which points down from the top edge. */
.envelope {
  display: inline-block;
  width: var(--envelope, 12px);
  aspect-ratio: 3 / 2;
  border-radius: 1px;
  background: conic-gradient(from -50deg at 50% 64%, #fff6 100deg, #0000 0) var(--waiting);
  transition: background-color 0.5s, opacity 0.2s;
}
/* Fading thousands at once would keep the page busy for seconds. */
.crowded .envelope { transition: none }
.wall .envelope:hover { outline: 2px solid var(--foreground); cursor: pointer }
.dimmed { opacity: 0.18 }
.is-approved { background-color: var(--approved) }
.is-held { background-color: var(--held) }

@media (width >= 56rem) {
  .summary { min-width: 22.5rem }
}

@media (width < 56rem) {
  .tray { grid-template-columns: 1fr }
  .headline { font-size: 1.8rem }
  .wall { --envelope: 7.5px; gap: 1px }
}
