.closed, .editor {
  display: grid;
  grid-template-columns: minmax(0, 1fr);
  flex: 1;
  min-width: 0;
  width: 100%;
  text-align: start;
}
.closed { gap: 0.25rem }
.editor { gap: 0.7rem }

.heading, footer { display: flex; flex-wrap: wrap; align-items: center; gap: 0.2rem 0.6rem }
.who { color: var(--muted-foreground) }
.reach { margin-inline-start: auto }
.title { flex: 1; width: 8rem; font-weight: 600 }
.draft { font: 1rem/1.5 var(--font-heading); white-space: pre-wrap; overflow-wrap: anywhere }
.stake { margin-inline-end: auto; color: var(--held) }
.audience { justify-self: start; height: auto; white-space: normal; text-align: start }
