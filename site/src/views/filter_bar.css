.filter-bar { --gap: 0.5rem }
.controls { display: flex; flex-wrap: wrap; align-items: start; gap: 0.5rem }
.controls > :global(.multi-select) { flex: 1 1 16rem; background: var(--card) }
.totals, .files-note { margin: 0 }
