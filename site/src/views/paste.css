form { max-width: none }
textarea {
  width: 100%;
  height: 12rem;
  field-sizing: fixed;
  font: 0.85rem/1.5 ui-monospace, monospace;
  tab-size: 16;
}
footer :global(small) { order: -1; align-self: center; margin-inline-end: auto }
