@import "stet/look";

/* The page is meant to feel like a lab notebook: warm paper, green rules and a red pencil. */
@palette { color: #17695a; gray: warm }

:root {
  --font-math: "STIX Two Text", Cambria, "Times New Roman", "Liberation Serif", serif;
  --font-heading: Charter, "Iowan Old Style", Georgia, "Liberation Serif", serif;
  --paper: light-dark(#f7f4ec, #161714);
  --sheet: light-dark(#fffefb, #1f211d);
  --suspect: light-dark(#a84a00, #ffb066);
  --suspect-wash: light-dark(#fff1dc, #3a2a15);
  --chosen-wash: light-dark(#e9f4ef, #1e312b);
  --mistake: light-dark(#b3261e, #ff9b93);
}

html, body { background: var(--paper) }

var { font: italic 1.15em/1 var(--font-math) }
var sub { font-style: normal }

.amount { font-variant-numeric: tabular-nums; white-space: nowrap }
.mistake { color: var(--mistake); font-size: 0.8125rem; white-space: normal }

.bench { max-width: 90rem; margin-inline: auto; padding: 1rem 1.5rem 3rem }

/* The two sides face each other like a notebook's pages: readings on the left, findings on the right. */
.spread { display: grid; grid-template-columns: minmax(0, 3fr) minmax(0, 2fr); align-items: start; gap: 1rem }
.side { display: grid; grid-template-columns: minmax(0, 1fr); gap: 1rem }

.panel {
  display: grid;
  grid-template-columns: minmax(0, 1fr);
  gap: 0.75rem;
  padding: 1rem 1.25rem 1.25rem;
  background: var(--sheet);
  border: 1px solid var(--border);
  border-radius: 0.75rem;
}

.panel :is(h2, h3, p) { margin: 0 }
.panel > header { display: flex; flex-wrap: wrap; align-items: center; gap: 0.375rem }
.panel > header h2 { margin-inline-end: auto; font: 700 1.25rem/1.2 var(--font-heading) }

.hint { color: var(--muted-foreground); font-size: 0.8125rem }

.field-row { display: flex; align-items: start; gap: 0.75rem }
.field-row > label { flex: 1; min-width: 0 }
.field-row > .roomy { flex: 2 }
dialog form > .hint { margin: 0 }
dialog footer .leading { margin-inline-end: auto }

@media (max-width: 66rem) {
  .spread { grid-template-columns: minmax(0, 1fr) }
}

@media (max-width: 40rem) {
  .bench { padding: 0.75rem 0.5rem 2rem }
  .panel { padding: 0.75rem }

  /* The commands keep their names for a screen reader, and show only their icons. */
  .command-name { position: absolute; overflow: hidden; width: 1px; height: 1px; clip-path: inset(50%) }
  .commands { flex: 1; justify-content: space-between }
  .commands > .ghost { padding-inline: 0.5rem }
  [aria-label="Observations"] > header h2 { flex-basis: 100% }
}

/* On paper it's a report: the same panels, one under another, with nothing to press. */
@media print {
  html, body { background: none }
  .bench { padding: 0 0.75rem }
  .spread, .side { display: block }
  .panel { margin-bottom: 1.25rem; padding: 0; border: 0; background: none }
  .side .panel:not(:has(table)) { break-inside: avoid }
  .readings tbody tr:last-child, .commands, .screen-only, .panel button:not(.column-heading), .column-heading svg { display: none !important }
  .panel select { border-color: transparent; background: none }
}
