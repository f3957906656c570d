.progress {
  display: grid;
  grid-template-columns: repeat(auto-fit, minmax(min(100%, 15rem), 1fr));
  align-content: start;
  gap: 1rem 2rem;
  padding: 1rem;
  border: 1px solid var(--border);
  border-radius: 10px;
  background: var(--card);
}

p, h2, h3 { margin: 0 }
h2 { font-size: 1.05rem }
h3 { font-size: 0.875rem; overflow-wrap: anywhere }
header { display: flex; align-items: center; justify-content: space-between; margin-bottom: 0.25rem }

.unexplained strong { font: 700 2.6rem/1 var(--serif) }

.cause { padding: 0.45rem 0 0.2rem; border-top: 1px solid var(--border) }
.title { display: grid; grid-template-columns: auto 1fr auto; align-items: baseline; gap: 0.45rem }
.count { color: var(--muted-foreground); font-size: 0.78rem }
.would-pass { font-size: 0.78rem; text-align: end }
.entry { display: flex; align-items: center; justify-content: space-between; padding-inline-start: 1.15rem }
.entry button { color: var(--muted-foreground); font-size: 0.8rem; text-align: start }
.entry .plain { flex: 0 1 auto }
h3 button { font: inherit; text-align: start }
.cause .plain:hover { color: var(--foreground); text-decoration: underline }
.taken-out { margin: 0 0 0.25rem; padding: 0; padding-inline-start: 1.15rem; border: 0; font-size: 0.8rem }
.taken-out summary { padding-block: 0.2rem; color: var(--muted-foreground); font-weight: normal }
.taken-out ul { display: flex; flex-wrap: wrap; gap: 0.25rem 0.75rem; margin: 0; padding: 0; list-style: none }
.taken-out li { margin: 0 }
.overlap { padding-top: 0.5rem; border-top: 1px solid var(--border); font-size: 0.8rem }
.reset { margin-top: 0.5rem; font-size: 0.8rem }

@media screen and (width >= 52rem) {
  .progress { position: sticky; top: 1rem; max-height: calc(100dvh - 2rem); overflow-y: auto }
}

@media (width < 52rem) {
  /* The panel is above the leads here, so a long list of causes must not push them away. */
  .progress { order: -1 }
  .causes { max-height: 12rem; overflow-y: auto }
}
