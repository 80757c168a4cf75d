.row-controls { display: flex; align-items: center; gap: 0.375rem }

.readings { --row-background: var(--sheet) }
.readings :global(:is(th, td)) { padding-inline: 0.375rem }
.readings :global(:is(tbody tr, td)) { height: 2.25rem; padding-block: 0 }
.readings :global(th) { padding-block: 0.25rem 0.375rem; background: var(--sheet); vertical-align: top }
.readings :global(tbody tr) { --row-background: var(--sheet) }

.row-number { display: flex; align-items: center; gap: 0.25rem; padding-inline-start: 0.25rem; color: var(--muted-foreground) }
.row-number span { display: flex }
.row-number.suspect { color: var(--suspect); font-weight: 700 }
.readings :global(tbody tr:has(.chosen)) { --row-background: var(--chosen-wash) }
.readings :global(tbody tr:has(.suspect)) { --row-background: var(--suspect-wash) }
.readings :global(tr:has(.excluded) :is(.amount, .reading, .printed-reading)) { color: var(--muted-foreground); text-decoration: line-through }
.readings .plain-heading { vertical-align: bottom }

/* Paper can't scroll, so the type is smaller, and a value or a heading may take several lines. */
@media print {
  .readings :global(tr) { break-inside: avoid }
  .readings :global(:is(th, td)) { padding-inline: 0.25rem }
  .readings :global(:is(td, .amount, .column-label, small)) { font-size: 0.6875rem }
  .readings :global(:is(.amount, .column-name)) { white-space: normal }
  .readings :global(:is(.column-label, small)) { width: auto; overflow-wrap: break-word }

  /* Chromium leaves a button out of the headings that it repeats on each page. */
  .readings :global(.column-heading) { display: contents }
  .readings :global(.column-heading > *) { display: block }
}
