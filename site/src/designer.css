fieldset { min-width: 0; margin: 0; padding: 0; border: 0 }

.dyes { display: flex; flex-wrap: wrap; gap: 1rem 2rem }
.dye-row { display: flex; flex-wrap: wrap; gap: 0.375rem }
.dye-row input {
  width: 1.875rem;
  height: 1.875rem;
  border: 1px solid var(--input);
  border-radius: 50%;
  appearance: none;
  background-image: none;
  cursor: pointer;
}
.dye-row input:checked { box-shadow: 0 0 0 2px var(--background), 0 0 0 4px var(--foreground) }

.choices {
  display: grid;
  grid-template-columns: repeat(auto-fill, minmax(min(19rem, 100%), 1fr));
  gap: 0.5rem;
}
.choice {
  padding: 0.5rem 0.75rem;
  border: 1px solid var(--border);
  border-radius: var(--radius);
  background: var(--card);
  line-height: 1.3;
  cursor: pointer;
}
.choice:has(:checked) { border-color: var(--primary); background: var(--selected) }
.choice input { flex: none; margin: 0 }
.extra { font-size: 0.8125rem; font-weight: 500 }

.starting-price {
  margin: 0;
  padding: 0.875rem;
  border-radius: var(--radius);
  background: var(--muted);
}

/* Until there's room for the outcome beside the features, its main figure stays in view. */
.running-figure { display: none }
@media (width < 56rem) {
  .designer { display: flex; flex-direction: column; align-items: stretch }
  .running-figure {
    display: block;
    position: sticky;
    top: 3.25rem;
    z-index: 2;
    max-width: none;
    margin: 0 0 -1.5rem;
    background: var(--background);
    line-height: 2.5rem;
    text-align: center;
  }
  .running-figure strong { font: 700 1.25rem / 1 var(--font-heading) }
}

/* On a phone that's tall enough, so does the sari. */
@media (max-width: 40rem) and (min-height: 40rem) {
  .picture {
    position: sticky;
    top: 5.75rem;
    z-index: 1;
    padding: 0.5rem 12%;
    background: var(--background);
  }
}
