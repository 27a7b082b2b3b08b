.dot {
  position: relative;
  display: block;
  width: 3rem;
  height: 0.55rem;
  border-radius: 1rem;
  background: var(--muted);
}
.dot.lit { background: var(--approved) }
.share { display: inline-flex; align-items: center; gap: 0.5rem }
.bar { width: 6rem }
.bar span { display: block; min-width: 2px; height: 0.8rem; background: var(--waiting) }
