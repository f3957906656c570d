.differs { grid-template-columns: minmax(0, 1fr) }
.files :global(:is(th, td)) { height: 2.25rem; padding: 0.2rem 0.5rem }

.choice { display: flex; flex-wrap: wrap; justify-content: start; gap: 0 0.5rem; color: var(--passing-text); font-weight: 600 }
.choice[aria-disabled=true] { color: inherit; opacity: 1; cursor: default }
