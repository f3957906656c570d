.name { font-weight: 600; text-decoration: none; white-space: nowrap }
.name:hover { text-decoration: underline }

.details { width: 42rem }
.details .stack { grid-template-columns: minmax(0, 1fr) }
h2, p, dl, dt, dd { margin: 0 }
dl { display: grid; grid-template-columns: auto 1fr; align-items: baseline; gap: 0.35rem 1.25rem }
dt { color: var(--muted-foreground) }
dd { overflow-wrap: anywhere }
dl { outline: none }
.verdict { grid-column: 2; display: flex; flex-wrap: wrap; align-items: baseline; justify-content: space-between; gap: 0.25rem 0.75rem }
