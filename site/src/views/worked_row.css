.worked { grid-column: 1 / -1 }
.worked > header h2 { margin-inline-end: 0.5rem }
select { width: auto; min-height: 2rem; padding-block: 0 }

ol {
  display: grid;
  grid-template-columns: repeat(auto-fill, minmax(min(17.5rem, 100%), 1fr));
  gap: 0.75rem;
  margin: 0;
  padding: 0;
  list-style: none;
  counter-reset: step;
}

li {
  display: flex;
  flex-direction: column;
  gap: 0.5rem;
  margin: 0;
  padding: 0.75rem 0.875rem;
  border: 1px solid var(--border);
  border-radius: var(--radius);
  break-inside: avoid;
}

li.answer { background: var(--chosen-wash) }

h3 { font-size: 0.9375rem; font-weight: 500 }
h3::before { counter-increment: step; content: counter(step) "."; margin-inline-end: 0.5rem; color: var(--muted-foreground) }
h3 :global(var) { font-weight: 700 }

.substitution { overflow-x: auto; font: 1rem/1.9 var(--font-math) }
.substitution :global(.math) { font-size: 1em }

dl { display: grid; flex: 1; grid-template-columns: fit-content(45%) 1fr; align-content: start; gap: 0.125rem 0.75rem; margin: 0 }
dl div { display: contents }
dt { color: var(--muted-foreground); font-size: 0.8125rem; line-height: 1.3125rem }
dd { margin: 0; font: 0.9375rem/1.3125rem var(--font-math) }

.conclusion { padding-top: 0.375rem; border-top: 1px solid var(--border); font: 700 1.0625rem var(--font-math) }
