.column-heading { display: grid; gap: 0.125rem; text-align: start; font-weight: 400 }
.column-name { color: var(--foreground); font-size: 0.9375rem; white-space: nowrap }
.column-name var { font-weight: 700 }
.column-label, small { color: var(--muted-foreground) }
small { font-size: 0.75rem }
small.mistake { color: var(--mistake) }

/* A reading is in a typewriter's face, to set what was observed apart from what was calculated. */
.reading {
  field-sizing: content;
  width: auto;
  min-width: 4.25rem;
  min-height: 1.875rem;
  padding: 0.125rem 0.5rem;
  font-family: var(--font-mono, ui-monospace, monospace);
  box-shadow: none;
}
