.cards {
  display: grid;
  grid-template-columns: repeat(auto-fill, minmax(min(19rem, 100%), 1fr));
  gap: 1rem;
  padding: 0;
  list-style: none;
}

.card {
  position: relative;
  display: grid;
  grid-template: auto 1fr / minmax(0, 1fr);
  gap: 0.75rem;
  margin: 0;
  padding: 1rem;
}
.card:hover, .card:focus-within { border-color: var(--primary) }

h3 { margin: 0; font: 700 1.125rem / 1.3 var(--font-heading); overflow-wrap: anywhere }
h3 a { color: inherit; text-decoration: none }
/* The title's link covers the whole card. */
h3 a::after { content: ""; position: absolute; inset: 0 }

p { margin: 0 }
small { color: var(--muted-foreground); overflow-wrap: anywhere }
.left { font-size: 0.875rem; font-weight: 600 }
.features { font-size: 0.875rem; overflow-wrap: anywhere }

footer {
  display: grid;
  justify-content: stretch;
  gap: 0.125rem;
  margin: 0;
  padding-top: 0.625rem;
  border-top: 1px solid var(--border);
}
.headline {
  display: flex;
  flex-wrap: wrap;
  align-items: baseline;
  justify-content: space-between;
  gap: 0 0.75rem;
}
strong { font: 700 1.5rem / 1.2 var(--font-heading) }
[data-status="fair"] .pay { color: var(--success) }
[data-status="short"] .pay { color: var(--destructive) }
