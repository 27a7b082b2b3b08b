.source { display: flex; flex-wrap: wrap; gap: 0.4rem }
.source > * { width: 13rem; max-width: 100% }
