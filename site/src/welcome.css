.welcome {
  display: grid;
  align-content: center;
  align-items: center;
  gap: 2rem 4rem;
  max-width: 72rem;
  min-height: 100dvh;
  margin-inline: auto;
  padding: 2rem 1.25rem;
}

.pitch { display: grid; gap: 0.75rem }
h1 { margin: 0; color: var(--primary-text); font-size: clamp(2.25rem, 6vw, 3.75rem) }
.pitch p {
  max-width: 32rem;
  margin: 0 0 1rem;
  color: var(--muted-foreground);
  font-size: 1.1875rem;
}

ol { display: grid; gap: 1.25rem 2.5rem; margin: 0; padding: 0; list-style: none }
li {
  margin: 0;
  padding-top: 0.75rem;
  border-top: 2px solid var(--zari);
  color: var(--muted-foreground);
}
strong { display: block; color: var(--foreground); font: 700 1.1875rem / 1.6 var(--font-heading) }

@media (min-width: 56rem) {
  .welcome { grid-template-columns: minmax(0, 1fr) 24rem; row-gap: 3.5rem }
  ol { grid-column: 1 / -1; grid-template-columns: repeat(3, 1fr) }
}
