textarea { min-height: 6.5rem; font: 1.05rem/1.5 var(--font-heading) }
.inserts { display: flex; flex-wrap: wrap; gap: 0.4rem 1rem }
.inserts > div { display: flex; align-items: center; gap: 0.35rem }
mark { font-size: 0.75rem }
