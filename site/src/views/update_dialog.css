form { max-width: none; grid-template-columns: minmax(0, 1fr); overflow-wrap: anywhere }
h2 { outline: none }
fieldset { min-width: 0 }
fieldset .row { gap: 0.4rem 1.25rem }
.refusal ul { max-height: 14rem; overflow-y: auto; margin-block: 0.75rem 0 }
.back { margin-inline-end: auto }
