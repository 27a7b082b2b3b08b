.sheet {
  position: relative;
  display: grid;
  align-content: start;
  gap: 0.7rem;
  padding: clamp(1.1rem, 3vw, 2.4rem);
  border-radius: 2px;
  background: #fffefb;
  color: #23201b;
  box-shadow: 0 1px 2px #3b2c1026, 0 4px 10px -4px #3b2c1059;
}

.paragraph { display: flex; flex-wrap: wrap; gap: 0.3rem 2rem }

.prose {
  flex: 1 1 19rem;
  margin: 0;
  font: 1.06rem/1.5 var(--font-heading);
  white-space: pre-wrap;
  overflow-wrap: anywhere;
}

.current {
  margin-inline-start: -0.8rem;
  padding-inline-start: calc(0.8rem - 3px);
  border-inline-start: 3px solid #24477f;
}
