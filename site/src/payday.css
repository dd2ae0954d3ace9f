.payday :is(p, table) { margin: 0 }

.shares { width: 100%; font-variant-numeric: tabular-nums }
.shares :is(th, td):not(:first-child) { text-align: end; white-space: nowrap }
.shares td:first-child { overflow-wrap: anywhere }
.shares small { display: block }
