.changes { display: grid; grid-template-columns: minmax(0, 1fr) }
details { border: none }
.count { padding-block: 0.35rem; font-weight: 600 }
.count span, .count.none { font-weight: normal }
.count.none { color: var(--muted-foreground) }
bdi { white-space: pre-wrap }
