.effect { display: grid; gap: 0.3rem; padding: 0.8rem 1rem; border-radius: 8px; background: var(--background) }
.effect p { margin: 0 }
.change strong { font-size: 1.2rem }
.destination { min-height: 1lh; margin: -0.5rem 0 0; overflow-wrap: anywhere }
.earlier { --gap: 0.4rem }
.earlier button { max-width: 100%; height: auto; white-space: normal; overflow-wrap: anywhere; text-align: start }
