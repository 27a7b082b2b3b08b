.condition { width: min(42rem, 100% - 1.5rem); max-width: none }
form { max-width: none }
.rule { display: flex; flex-wrap: wrap; gap: 0.4rem }
.rule > :not(button) { flex: 1 1 8rem; min-width: 0 }
.rule :global(input) { width: 100% }
