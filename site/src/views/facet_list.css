.facets { display: grid; align-content: start; gap: 1.1rem }
.opener { display: none }

header { display: flex; align-items: center; justify-content: space-between; margin-bottom: 0.3rem }
header button { font-size: 0.8rem }
h2 { display: flex; align-items: center; gap: 0.4rem; margin: 0; font-size: 1.05rem }
ol { margin: 0; padding: 0; list-style: none }

.facet { margin: 0; padding: 0.2rem 0 0.35rem; border-top: 1px solid var(--border) }
.name { display: grid; grid-template-columns: 2rem 1fr auto; align-items: center; gap: 0.5rem }
.name .icon { color: var(--muted-foreground) }
.include { text-align: start }
.include:hover { text-decoration: underline }

.score { border-radius: 4px; background: var(--accent); font-size: 0.75rem; text-align: center }
.promoted .score { background: color-mix(in srgb, var(--failing-mark) 16%, transparent); color: var(--failing-text); font-weight: 700 }
.promoted .include { font-weight: 600 }

.tally {
  display: grid;
  grid-template-columns: 1fr 3.4rem 4.7rem;
  margin: 0 0 0 2.5rem;
  color: var(--muted-foreground);
  font-size: 0.75rem;
  font-variant-numeric: tabular-nums;
  line-height: 1.35;
  white-space: nowrap;
}

.tally > span + span { text-align: end }

@media (width < 75rem) {
  .facets { grid-template-columns: repeat(auto-fit, minmax(12rem, 1fr)) }
  .tally { margin: 0 }
  .opener { display: inline-flex; grid-column: 1 / -1 }
  .facets:not(.open) section { display: none }
}
