/* It hangs from the top, so the choices stay put as the lists under them grow and shrink. */
.update { margin-block-start: 1rem }
.stack { grid-template-columns: minmax(0, 1fr); overflow-wrap: anywhere }
h2 { outline: none }
fieldset { min-width: 0 }
fieldset .row { gap: 0.4rem 1.25rem }
.refusal ul { max-height: 14rem; overflow-y: auto; margin-block: 0.75rem 0 }
footer { display: flex; gap: 0.5rem; padding-block-start: 1rem; border-block-start: 1px solid var(--border) }
.back { margin-inline-end: auto }
