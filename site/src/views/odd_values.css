.odd-values {
  display: grid;
  grid-template-columns: minmax(0, 1fr);
  gap: 0.5rem;
  margin-bottom: 1.25rem;
  padding: 1rem 1.25rem;
  border-inline-start: 3px solid #d9a93c;
  overflow-wrap: anywhere;
}

ul { display: flex; flex-wrap: wrap; gap: 0.2rem 1.5rem; margin: 0; padding: 0; list-style: none }
li { margin: 0 }
button { white-space: normal; text-align: start }
