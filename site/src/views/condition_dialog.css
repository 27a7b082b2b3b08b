.condition { width: min(42rem, 100% - 1.5rem); max-width: none }
form { max-width: none }
.rule { display: flex; flex-wrap: wrap; gap: 0.4rem }
.rule > :not(button) { flex: 1 1 8rem; min-width: 0 }
.rule :global(input) { width: 100% }

/* The suggestions scroll in a short list, which has room to end above Apply. */
.rule :global([role=listbox]) { max-height: min(9rem, var(--available-height)); overflow-y: auto }
form:has(:global([role=combobox])) .under-rules { min-height: 7rem; align-content: start }
