.differs { grid-template-columns: minmax(0, 1fr) }
.files :global(:is(th, td)) { height: 2.25rem; padding: 0.2rem 0.5rem }
.files :global(th) { white-space: normal }
.files :global(tr:has([aria-pressed=true])) { --row-background: var(--passing-soft) }

.choice { display: flex; flex-wrap: wrap; justify-content: start; gap: 0 0.3rem; font-size: inherit; color: var(--passing-text); font-weight: 600 }
.choice[aria-pressed=true] { color: inherit }
.choice:is(.fixed, [aria-disabled=true]) { color: inherit; opacity: 1; cursor: default }

.chooser { display: grid; grid-template-columns: minmax(0, 1fr); gap: 0.2rem }
.chooser :is(h3, p) { margin: 0 }
.chooser p, .chooser :global(table) { font-size: 0.8rem }
.chooser .files :global(:is(th, td)) { padding-inline: 0.25rem }

/* The last row is cut in half, which shows that there are more. */
@media screen {
  .chooser .files { max-height: 10.2rem }
}
