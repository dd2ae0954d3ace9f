.cash-book :is(h2, h3, p, .card) { margin: 0 }

.entries { margin: 0; padding: 0; list-style: none }
.entries li {
  display: flex;
  align-items: start;
  gap: 1rem;
  padding-block: 0.5rem;
  border-top: 1px solid var(--border);
}
.entries li:last-child { padding-bottom: 0 }
.entries li > div { flex: 1; min-width: 0 }
.entries small { display: block; color: var(--muted-foreground); overflow-wrap: anywhere }
