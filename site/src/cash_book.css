h2, h3, p, .card { margin: 0 }

.entries { margin: 0; padding: 0; list-style: none }
.entries li { padding-block: 0.5rem; border-top: 1px solid var(--border) }
.entries li:last-child { padding-bottom: 0 }
.entries small { display: block; color: var(--muted-foreground); overflow-wrap: anywhere }
.money { display: flex; justify-content: space-between; gap: 1rem; font-variant-numeric: tabular-nums }
