.tag { white-space: nowrap }

.tag :global(svg) {
  display: inline-block;
  width: 0.9em;
  height: 0.9em;
  margin-inline-end: 0.3em;
  vertical-align: -0.1em;
  color: var(--muted-foreground);
}

.swatch { display: inline-block; flex: none; width: 0.7rem; height: 0.7rem; border-radius: 2px; background: var(--cause) }
