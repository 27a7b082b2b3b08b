.source { display: flex; flex-wrap: wrap; gap: 0.4rem }
@media (width >= 56rem) { .source { flex-wrap: nowrap } }
.source > * { width: 13rem; max-width: 100% }
