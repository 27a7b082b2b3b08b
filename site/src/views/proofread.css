.proofread {
  display: grid;
  grid-template-columns: 17rem minmax(0, 1fr);
  gap: 1.25rem 2.5rem;
  align-items: start;
}
.samples, .reader { display: grid; grid-template-columns: minmax(0, 1fr); gap: 0.6rem }

ol { display: grid; gap: 0.25rem; margin: 0; padding: 0; list-style: none }
progress { background: var(--card) }

.sample {
  display: grid;
  grid-template-columns: auto 1fr;
  gap: 0 0.75rem;
  width: 100%;
  padding: 0.55rem 0.75rem;
  border-radius: var(--radius);
  text-align: start;
  overflow-wrap: anywhere;
}
.sample:hover, .sample[aria-current] { background: var(--card) }
.sample[aria-current] { box-shadow: inset 0 0 0 1.5px var(--approved) }
.sample small { color: var(--muted-foreground) }
.sign { grid-row: span 2; align-self: center; font-size: 1.3rem; color: var(--muted-foreground) }
.is-approved { color: var(--approved) }
.is-held { color: var(--held) }

.note {
  flex: 0 0 12.5rem;
  padding-inline-start: 0.7rem;
  border-inline-start: 3px solid #dfe5ef;
  font-size: 0.8rem;
  line-height: 1.3;
}
.note.unread { border-color: #d9a93c }
.note button {
  display: inline-flex;
  align-items: center;
  gap: 0.4rem;
  font-size: inherit;
  font-weight: 600;
  text-decoration: none;
}
.note :global(svg) { width: 0.85em; height: 0.85em }
.note small { display: block; font-size: 0.74rem; color: #6b645a }

.stamp {
  position: absolute;
  top: 2rem;
  right: 32%;
  padding: 0.1rem 0.9rem;
  border: 4px double;
  border-radius: 6px;
  color: #24477fc4;
  font: 700 1.4rem/1.5 var(--font-sans);
  letter-spacing: 0.12em;
  text-transform: uppercase;
  rotate: -9deg;
  pointer-events: none;
  animation: stamp 0.2s ease-in;
}
@keyframes stamp { from { scale: 2.2; opacity: 0 } }

.decision {
  position: sticky;
  bottom: 0;
  display: flex;
  flex-wrap: wrap;
  justify-content: end;
  align-items: center;
  gap: 0.5rem;
  margin-inline: -0.7rem;
  padding: 0.7rem;
  background: var(--desk);
}
.decision p { flex: 1 1 16rem; color: var(--muted-foreground) }

@media (width < 56rem) {
  .proofread { grid-template-columns: minmax(0, 1fr) }
  ol { grid-template-columns: repeat(auto-fill, minmax(10.5rem, 1fr)) }
  .decision { position: static }
  .decision p { flex-basis: 100% }
  .stamp { top: 0.2rem; right: 0.3rem; font-size: 0.85rem }
}
