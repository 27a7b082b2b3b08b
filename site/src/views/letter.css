.writing { display: grid; grid-template-columns: minmax(0, 1fr); gap: 2rem; align-items: start }

.passages { display: grid; grid-template-columns: minmax(0, 1fr); gap: 0.5rem }
.passages > :global(li) {
  align-items: start;
  padding: 0.6rem 0.9rem 0.7rem 0.4rem;
  border: 1px solid var(--border);
  border-radius: var(--radius);
  background: var(--card);
}
.passages > :global(li:has(textarea)) { border-color: var(--approved) }

@media (width >= 56rem) {
  .writing { grid-template-columns: minmax(0, 7fr) minmax(0, 5fr) }
  .preview { position: sticky; top: 1rem }
}
