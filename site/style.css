@import "stet/look";

@palette { color: #1f6a7a; gray: warm; buttons: ink }

:root {
  --font-size: 14px;
  --serif: "Iowan Old Style", Charter, Georgia, "Liberation Serif", serif;
  --background: light-dark(#f8f5ef, #151413);

  /* Failing is red and passing is blue, which most people with color blindness can tell apart. */
  --failing-text: light-dark(#b3301a, #ff927a);
  --failing-mark: light-dark(#d8432a, #f4694d);
  --passing-text: light-dark(#1f6a7a, #7cc4d3);
  --passing-mark: light-dark(#2b7d8f, #6ab8c9);
  --passing-soft: light-dark(#b4d2d8, #31555d);
}

h1, h2 { font-family: var(--serif); letter-spacing: -0.01em }
h1 { font-size: 2rem; line-height: 1.15 }
h2 { font-size: 1.35rem }

.failing { color: var(--failing-text) }
.passing { color: var(--passing-text) }

/* No cause is red, which is kept for the failures that are still unexplained. */
.cause-0 { --cause: #7b61c9 }
.cause-1 { --cause: #d9a514 }
.cause-2 { --cause: #3f9b5b }
.cause-3 { --cause: #3d7fe0 }
.cause-4 { --cause: #dd7fc0 }
.cause-5 { --cause: #8a6a48 }
.cause-6 { --cause: #9fb832 }
.cause-7 { --cause: #22b8b0 }
.cause-8 { --cause: #a23b92 }
.cause-9 { --cause: #66758f }

/* These only take the focus so that a screen reader keeps its place. */
section[tabindex="-1"] { outline: none }

.page { max-width: 92rem; margin-inline: auto; padding: 1.25rem 1.5rem 3rem }
.masthead { display: flex; flex-wrap: wrap; align-items: end; gap: 0.5rem 1.5rem; margin-bottom: 1.25rem }
.masthead hgroup { flex: 1 1 24rem }
.masthead [role=tablist] { width: 19.5rem; margin: 0 }
.masthead [role=tab] { flex: 1; justify-content: center }
.workspace > [role=tabpanel] { margin: 0; padding: 0 }
.workspace { display: grid; grid-template-columns: minmax(0, 1fr) 19.5rem; align-items: start; gap: 1rem 1.5rem }
.colophon { margin-top: 2rem; font-size: 0.8rem }
.explore { display: grid; grid-template-columns: 14rem minmax(0, 1fr); gap: 0.75rem 1.75rem }
.findings { --gap: 1.25rem; align-content: start }
.findings > * { --gap: 0.6rem }

.packages { grid-template-columns: minmax(0, 1fr) }
.packages table { font-size: 0.8rem }
.packages :is(th, td) { padding-inline: 0.5rem }

/* In their usual corner, the toasts would cover the causes that they announce. */
.toasts { --toasts-inset: auto auto 1rem 1rem }

/* A warning has a Dismiss button of its own, and needs its width for words. */
.toast[data-kind=warning] { font-size: 0.875rem }
.toast[data-kind=warning] .toast-dismiss { display: none }

/* No message may lie over a dialog. Warnings keep to a strip that the dialog leaves below it. Other
   toasts are hidden, since a dialog that made room for one would move as it timed out. The toasts
   move into whichever dialog is open. */
dialog:modal .toast:not([data-kind=warning]) { display: none }

@media screen {
  :root { --strip: 0rem; --strip-for-one: 7rem; --strip-for-two: 12rem }
  :root:has(.toast[data-kind=warning]) { --strip: var(--strip-for-one) }
  :root:has(.toast[data-kind=warning] ~ [data-kind=warning]) { --strip: var(--strip-for-two) }

  /* The browser's own limit for a modal dialog is 100% - 2em - 6px. This only takes the strip off
     that, so a dialog is as tall as ever when there's no warning. */
  dialog:modal { bottom: var(--strip); max-height: calc(100% - 2em - 6px - var(--strip)) }

  /* The list sets a max-height in its style attribute, which only !important can override. */
  dialog:modal .toasts {
    width: min(46rem, 100vw - 2rem);
    max-height: var(--strip) !important;
    overflow-y: auto;
  }
}

@media screen and (width >= 36rem) {
  :root { --strip-for-one: 4.5rem; --strip-for-two: 7.75rem }
}

.nothing {
  margin: 0;
  padding: 1rem;
  border: 1px dashed var(--input);
  border-radius: 10px;
  color: var(--muted-foreground);
}

@media (width < 75rem) {
  .explore { grid-template-columns: minmax(0, 1fr) }
}

@media (width < 52rem) {
  .page { padding: 1rem 0.9rem 2rem }
  .workspace { grid-template-columns: minmax(0, 1fr) }
  .masthead [role=tablist] { width: 100% }
  h1 { font-size: 1.6rem }
}
