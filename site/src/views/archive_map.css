figure { display: grid; gap: 0.35rem; margin: 0.6rem 0 0 }
p, figcaption { margin: 0; color: var(--muted-foreground); font-size: 0.75rem }

/* At this width, each square covers whole pixels. */
svg { display: block; width: 276px; max-width: 100% }

.block-failing { --mark: var(--failing-mark); --rest: 1 }
.block-passing { --mark: var(--passing-mark); --rest: 0.55 }
.block-untested { --mark: var(--muted-foreground); --rest: 0.4 }

path { fill: var(--mark) }
.listed { opacity: var(--rest) }
.dimmed { opacity: 0.17 }
.elsewhere { fill: var(--accent) }
.set-aside { fill: var(--cause); opacity: var(--rest) }

@media (width < 52rem) {
  svg { width: 100% }
  .block-passing, .block-untested, p, figcaption { display: none }
}
