@import "stet/look";

/* The crimson of lac-dyed silk. */
@palette { color: #9b1b3c; gray: warm }

:root {
  --font-heading: "Iowan Old Style", "Palatino Linotype", Palatino, "Book Antiqua", Georgia, serif;
  --font-size: 15px;
  --zari: #d9a93f;
}

/* The top bar is edged like a sari. */
.shell > header { border-top: 4px solid var(--primary); box-shadow: inset 0 2px var(--zari) }
.brand { white-space: nowrap; font-family: var(--font-heading) }
h1, h2, p, .toast { overflow-wrap: anywhere }
h2 { font: 700 1.3125rem / 1.3 var(--font-heading) }
main.flow > section { border-top-color: var(--zari) }
.stats { margin-bottom: 2rem }
.stats dd { overflow-wrap: anywhere }
.own-name { max-width: 10rem; overflow: hidden; text-overflow: ellipsis; white-space: nowrap }

/* A tablet's top bar has room for the links, but not for their icons or the user's name. */
@media (min-width: 48rem) and (max-width: 64rem) {
  .shell > header > nav svg, .own-name { display: none }
}

/* The ledger's ten columns only fit on a laptop if their headings wrap. */
.ledger th, .ledger th * { white-space: normal }
.ledger th button { height: auto; padding-block: 0.25rem; text-align: inherit }
.ledger td.wrap { min-width: 7rem }

.short-form { max-width: 26rem }
.field-pair { display: grid; grid-template-columns: 1fr 1fr; gap: 1rem; align-items: start }

/* A swatch, with a feature's name beside it. */
.feature { display: flex; align-items: center; gap: 0.75rem }
.feature > :last-child { flex: 1; min-width: 0; overflow-wrap: anywhere }
.feature small { display: block; color: var(--muted-foreground); font-weight: normal }
.feature.retired > svg { filter: grayscale(1); opacity: 0.5 }

/* A list of labels, each with its value at the end of the line. */
.facts { display: grid; gap: 0.375rem; margin: 0 }
.facts > div { display: flex; align-items: baseline; justify-content: space-between; gap: 1rem }
.facts dt {
  min-width: 0;
  color: var(--muted-foreground);
  font-weight: inherit;
  overflow-wrap: anywhere;
}
.facts dd { flex: none; margin: 0; font-variant-numeric: tabular-nums }
.facts .total { padding-top: 0.375rem; border-top: 1px solid var(--border); font-weight: 600 }
.facts .total dt { color: inherit }

/* A sari and its details, with the pay beside them. On a phone the three are stacked. */
.workbench {
  display: grid;
  grid-template-columns: minmax(0, 1fr);
  gap: 1.5rem 2.5rem;
  align-items: start;
}
form:has(> .workbench) { max-width: none }
.workbench > .details { --gap: 1.5rem }
@media (min-width: 56rem) {
  .workbench { grid-template: auto 1fr / minmax(0, 1fr) 24rem }
  .workbench > aside { grid-area: 1 / 2 / span 2 }
}

.note {
  margin: 0;
  border-inline-start: 3px solid var(--zari);
  color: inherit;
  white-space: pre-line;
  overflow-wrap: anywhere;
}

/* What the page says of a design that hasn't been saved. */
.draft { overflow-wrap: anywhere }
.draft:has(button) {
  padding: 0.875rem;
  border: 1px solid var(--border);
  border-radius: var(--radius);
}
.draft button + button { margin-inline-start: 0.5rem }

.decisions { display: flex; flex-wrap: wrap; gap: 0.5rem }
.decisions > * { flex: auto }
.decisions:empty { display: none }
.dead-end {
  display: grid;
  justify-items: center;
  gap: 1.5rem;
  max-width: 40rem;
  margin-inline: auto;
  padding: 15vh 1rem;
  text-align: center;
}

.sign-in { width: 100%; max-width: 24rem; margin-inline: auto }
.sign-in button { width: 100% }
.signed-out { visibility: hidden }
.sign-in-again { width: 26rem; border: 0; background: none; box-shadow: none }
.sign-in-again[open] { display: grid; gap: 1rem }
.sign-in-again > .row { order: -1 }
.sign-in-again::backdrop { background: var(--background) }
fieldset[name=code] { display: contents }
