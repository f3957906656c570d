.heading { display: flex; flex-wrap: wrap; align-items: end; justify-content: space-between; gap: 0.25rem 1rem }

.leads {
  display: grid;
  grid-template-columns: repeat(auto-fill, minmax(min(100%, max(18rem, 40%)), 1fr));
  gap: 0.75rem;
  margin: 0;
  padding: 0;
  list-style: none;
}

.lead {
  display: grid;
  align-content: space-between;
  gap: 0.6rem;
  margin: 0;
  padding: 0.9rem 1rem;
  border: 1px solid var(--border);
  border-radius: 10px;
  background: var(--card);
}

.lead:hover { border-color: var(--input) }
.lead header { display: flex; justify-content: space-between; gap: 0.75rem }
.lead h3 { margin: 0; font-size: 1rem }
.working { margin: 0.15rem 0 0; font-size: 0.78rem; color: var(--muted-foreground) }

.score { display: grid; align-content: start; justify-items: end; margin: 0; line-height: 1.1 }
.score strong { font-size: 1.5rem }
.score small { white-space: nowrap; font-size: 0.7rem; color: var(--muted-foreground) }

table { width: 100%; font-variant-numeric: tabular-nums }
th, td { height: auto; padding: 0.15rem 0 0.15rem 0.7rem; border: 0; background: none; text-align: end }
thead th { font-size: 0.72rem; font-weight: 400; color: var(--muted-foreground) }
tbody th { padding-inline-start: 0; font-weight: 400; text-align: start }
.count { font-weight: 600 }

.rate { width: 100%; vertical-align: middle }
.rate div { display: grid; grid-template-columns: 1fr 2.5rem; align-items: center }
.bar { display: flex; height: 0.6rem; overflow: hidden; border-radius: 2px; background: var(--passing-soft) }
.bar span { background: var(--failing-mark) }

@media (prefers-reduced-motion: no-preference) {
  .bar span { transition: width 0.3s }
}
