.tag { white-space: nowrap }

.tag :global(svg) {
  display: inline-block;
  width: 0.9em;
  height: 0.9em;
  margin-inline-end: 0.3em;
  vertical-align: -0.1em;
  color: var(--muted-foreground);
}

.swatch { display: inline-block; flex: none; width: 0.7rem; height: 0.7rem; border-radius: 2px; background: var(--cause) }

.outcome {
  padding: 0.1rem 0.45rem;
  border-radius: 1rem;
  background: color-mix(in srgb, currentColor 11%, transparent);
  font-size: 0.75rem;
  font-weight: 600;
}

.untested { color: var(--muted-foreground) }
