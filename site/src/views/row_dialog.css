form { max-width: none }
.beside { display: grid; grid-template-columns: minmax(0, 1fr); gap: 1.5rem; align-items: start }
.cells { display: grid; grid-template-columns: repeat(2, minmax(0, 1fr)); gap: 0.7rem }
.cells label { align-content: start }
.cells textarea { width: 100%; min-height: 0; resize: none; field-sizing: content }
.hint { grid-column: 1 / -1 }
.faulty { color: var(--held) }
.faulty textarea { border-color: var(--held); outline-color: var(--held) }
.remove { margin-inline-end: auto; color: var(--held) }

@media (width >= 48rem) {
  .beside { grid-template-columns: minmax(0, 2fr) minmax(0, 3fr) }
}
