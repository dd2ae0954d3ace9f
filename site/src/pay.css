.daily-pay { --tone: var(--success); display: grid; gap: 0.25rem }
.daily-pay.short { --tone: var(--destructive) }
.daily-pay p { margin: 0; color: var(--muted-foreground) }
.daily-pay strong { color: var(--tone); font: 700 2rem / 1.1 var(--font-heading) }
.daily-pay small { color: var(--muted-foreground); text-align: end }

.gauge { position: relative; height: 0.5rem; border-radius: 1rem; background: var(--muted) }
.filled { height: 100%; border-radius: inherit; background: var(--tone); transition: width 200ms }
.mark { position: absolute; inset-block: -3px; border-inline-end: 2px solid var(--foreground) }

.advice {
  display: grid;
  gap: 0.625rem;
  padding: 0.875rem;
  border-radius: var(--radius);
  background: color-mix(in oklab, var(--zari) 16%, var(--card));
}
.advice p { margin: 0 }
.option { display: flex; align-items: center; justify-content: space-between; gap: 0.75rem }
.option div { min-width: 0; font-weight: 600; overflow-wrap: anywhere }
.option small { display: block; color: var(--muted-foreground); font-weight: normal }
.option button { flex: none; border: 1px solid var(--border); background: var(--card) }

.bill { width: 100%; font-variant-numeric: tabular-nums }
.bill :is(th, td):not(:first-child) { text-align: end }
.bill td:first-child { overflow-wrap: anywhere }
.bill tfoot { font-weight: 600 }
