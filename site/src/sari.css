.sari { display: block; width: 100%; height: auto; filter: drop-shadow(0 2px 3px rgb(0 0 0 / 25%)) }
.swatch { flex: none; width: 3.25rem; height: 3.25rem; border-radius: 6px }

.zari { fill: var(--zari) }
.zari-thread { fill: none; stroke: var(--zari); stroke-width: 1.4 }
.faint { stroke-width: 0.8; opacity: 0.65 }
.spires, .tassels { stroke: var(--zari); stroke-width: 1; stroke-linejoin: round }
.paisley { stroke: var(--zari); stroke-width: 2.5; stroke-linejoin: round }
.weave { stroke: #fff; stroke-width: 1; opacity: 0.06 }

.unwoven rect { fill: #efe6d6; opacity: 0.75 }
.unwoven path { stroke-width: 1; opacity: 0.55 }
