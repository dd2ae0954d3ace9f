.design-changes { display: grid; gap: 0.25rem; overflow-wrap: anywhere }
.design-changes ul { margin: 0 }
