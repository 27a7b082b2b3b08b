form { max-width: none }
textarea { width: 100%; height: 12rem; field-sizing: fixed; font: 0.85rem/1.5 ui-monospace, monospace; tab-size: 16 }
.reading { min-height: 1.5em }
