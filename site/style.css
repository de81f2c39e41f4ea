@import "stet/look";

@palette { color: #0b7285; gray: cool }

:root {
  --font-size: 15px;
  --mono: ui-monospace, "SF Mono", "Cascadia Mono", Menlo, "DejaVu Sans Mono", monospace;
}

main.flow > section { padding-top: 0; border-top: 0 }

/* A name or a host may have no spaces, and be wider than its column, the screen or the paper. */
body { overflow-wrap: anywhere }
select, [role=option] { height: auto; white-space: normal }

.mono, code {
  font-family: var(--mono);
  font-size: 0.88em;
}

.device-link {
  display: inline-flex;
  align-items: center;
  gap: 0.4em;
  color: inherit;
  font-weight: 550;
  text-decoration: none;
}

.device-link:hover { text-decoration: underline }
.device-link svg { color: var(--muted-foreground) }
.device-link.retired { color: var(--muted-foreground); text-decoration: line-through }

.images { display: inline-flex; flex-wrap: wrap; gap: 0.25rem }

.feeds {
  display: grid;
  grid-template-columns: repeat(auto-fill, minmax(14rem, 1fr));
  gap: 0.9rem 1.5rem;
  padding: 0;
  list-style: none;
}

.feeds li { display: grid; place-content: start; justify-items: start; gap: 0.3rem; margin: 0 }

.reliance { display: grid; gap: 0.6rem; padding-top: 0.4rem }
.reliance > * { margin: 0 }
.reliance > h3 { color: var(--muted-foreground); font-size: 0.92em; font-weight: 500 }

/* Where a table's rows become cards, such a cell gets the whole width. */
@media (max-width: 40rem) {
  td.own-line { grid-column: 1 / -1; flex-basis: 100% }
}

.settings > * { display: inline-block }
.settings > :first-child { margin-inline-end: 0.5ch; white-space: pre }

.settings mark {
  padding: 0;
  color: var(--destructive);
  background: none;
  font-weight: 700;
  text-decoration: underline wavy 1px;
  text-underline-offset: 0.25em;
}

.tools { --gap: 0.15rem; flex-wrap: nowrap }
.tools > :first-child { margin-inline-end: auto }
main > .notice { display: block; max-width: none; margin-block: -0.75rem 1.25rem; padding-block: 0.4rem; font-size: 0.92em }

@media (max-width: 24rem) {
  .brand { font-size: 0.9rem }
  .tools { --gap: 0px }
  .tools > :first-child { padding-inline: 0.4rem }
}

nav .count { margin-inline-start: auto }

/* Toasts keep clear of the right edge, where a checklist's buttons are. */
@media (min-width: 60rem) {
  .toasts { --toasts-inset: auto 14rem 1rem auto }
}

.toast[data-kind=warning] { border-color: var(--warning-mark); background: var(--warning-soft) }

/* The rows of work on the lists of problems and on checklists */

.tasks {
  padding: 0;
  border: 1px solid var(--border);
  border-radius: var(--radius);
  background: var(--card);
  list-style: none;
}

.tasks > li {
  display: grid;
  grid-template-columns: 12rem minmax(0, 1fr) auto;
  gap: 0.5rem 1rem;
  align-items: start;
  margin: 0;
  padding: 0.85rem 1rem;
  break-inside: avoid;
}

.tasks > li + li { border-top: 1px solid var(--border) }
.tasks .subject, .tasks .detail { display: grid; justify-items: start; gap: 0.3rem }
.tasks .detail > p { margin: 0 }

.values { display: grid; grid-template-columns: auto 1fr; gap: 0.15rem 0.75rem; align-items: baseline; margin: 0 }
.values dt { color: var(--muted-foreground); font-size: 0.88em; font-weight: 400 }
.values dd { margin: 0 }

@media screen and (max-width: 60rem) {
  .tasks > li { grid-template-columns: minmax(0, 1fr) auto }
  .tasks .detail { grid-area: 2 / 1 / auto / -1 }
}

/* Forms */

.form-dialog { width: 40rem; max-width: calc(100vw - 1.5rem) }
.form-dialog h2, .form-dialog p { margin: 0 }
.form-dialog footer { justify-content: end }
.form-dialog footer .start { margin-inline-end: auto }
.field { display: grid; gap: 0.4rem; align-content: start }
.field-error { color: var(--destructive) }

.settings-fields, .profile-fields {
  display: grid;
  grid-template-columns: minmax(0, 1fr) minmax(0, 1fr) 7rem;
  gap: 0.75rem;
  align-items: start;
}

:is(.settings-fields, .profile-fields) :is(input, select) { width: 100%; min-width: 0 }
.settings-fields .mono { font-size: 1em }

.comparison {
  display: flex;
  flex-wrap: wrap;
  justify-content: space-between;
  align-items: center;
  gap: 0.5rem;
  padding: 0.6rem 0.8rem;
  border-radius: var(--radius);
  background: var(--muted);
}

.choices {
  display: grid;
  grid-template-columns: repeat(auto-fill, minmax(10rem, 1fr));
  gap: 0.4rem;
}

@media (max-width: 36rem) {
  .settings-fields, .profile-fields { grid-template-columns: minmax(0, 1fr) }
}

/* Importing a sheet */

/* It's drawn inside the frame's header, where text doesn't wrap. */
.import-dialog { width: 64rem; padding-bottom: 0; scroll-padding-bottom: 5rem; white-space: normal }
.import-dialog .stack > * { min-width: 0 }
.import-dialog .alert { display: block; max-width: none }
.import-dialog ul { margin: 0 }
.import-dialog .lost ul { columns: 16rem; column-gap: 2rem }
.import-dialog .lost li { break-inside: avoid }
.import-dialog td.lines { white-space: pre-wrap }

/* Accept and Cancel stay in view while a long preview scrolls behind them. */
.import-dialog > .stack > footer {
  position: sticky;
  bottom: 0;
  z-index: 5;
  padding-block: 1rem;
  border-top: 1px solid var(--border);
  background: inherit;
}

.import-dialog > .stack { background: inherit }

@media print {
  .no-print, .tools { display: none !important }

  /* A table can't scroll here, so its columns shrink, but not so far that they break short words. */
  td { min-width: 5rem }
  td.mono, td .device-link { min-width: 7rem }
}
