.panel { gap: 0.5rem }
.waiting { padding-block: 1.25rem; color: var(--muted-foreground); text-align: center }

.headline { font: 2.375rem/1.15 var(--font-math); overflow-wrap: anywhere }
.headline :global(var), .headline :global(.math) { font-size: 1em }
.headline strong { color: var(--primary-text); font-weight: 700 }

.remarks { display: flex; flex-wrap: wrap; gap: 0.375rem }
.remarks .badge { height: auto; white-space: normal }
.limit { padding-top: 0.625rem; border-top: 1px solid var(--border) }

.ranking {
  display: grid;
  grid-template-columns: fit-content(40%) 1fr auto auto;
  gap: 0.125rem 0.75rem;
  margin: 0;
  padding: 0;
  list-style: none;
}

.ranking li { display: grid; grid-column: 1 / -1; grid-template-columns: subgrid; align-items: center; margin: 0 }
.percent { text-align: end }
.ranking li:first-child .percent { font-weight: 700 }

.bar { display: flex; height: 0.625rem; overflow: hidden; background: var(--paper); border-radius: 0.1875rem }
i { display: block; print-color-adjust: exact; transition: width 0.35s }
.scale { background: var(--primary-text) }
.scatter { background: light-dark(#86bfb1, #3c7468) }
.accuracy { background: light-dark(#7a5bb5, #b9a2ec) }

.legend, .legend span { display: flex; flex-wrap: wrap; align-items: center; gap: 0.25rem }
.legend { column-gap: 0.625rem; font-size: 0.75rem }
.legend i { width: 0.625rem; height: 0.625rem; border-radius: 2px }

@media (prefers-reduced-motion: reduce) { i { transition: none } }
@media (max-width: 30rem) { .headline { font-size: 1.75rem } }
