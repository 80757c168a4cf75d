.column-heading { display: grid; place-content: start; gap: 0; width: 100%; white-space: nowrap; text-align: start; font-weight: 400; line-height: 1.35 }
.column-name { color: var(--foreground); font-size: 0.9375rem; white-space: nowrap }
.column-name :global(var) { font-weight: 700 }
.column-name :global(svg) { display: inline; width: 0.75rem; height: 0.75rem; margin-inline-start: 0.375rem; opacity: 0.45 }
.column-heading:hover .column-name { color: var(--primary-text) }
.column-label { color: var(--foreground); font-size: 0.8125rem }
small { color: var(--muted-foreground); font-size: 0.75rem }
.column-label, small { width: max-content; max-width: 14rem; white-space: normal; overflow-wrap: anywhere }
small.mistake { color: var(--mistake) }

/* A reading is in a typewriter's face, to set what was observed apart from what was calculated. */
.reading {
  field-sizing: content;
  width: auto;
  min-width: 4.25rem;
  min-height: 1.875rem;
  padding: 0.125rem 0.5rem;
  font-family: var(--font-mono, ui-monospace, monospace);
  box-shadow: none;
}

.reading.odd { border-color: var(--suspect); color: var(--suspect) }

.printed-reading { display: none; font-family: var(--font-mono, ui-monospace, monospace); white-space: normal }
.printed-reading.marked { color: var(--suspect) }

@media print { .printed-reading { display: block } }
