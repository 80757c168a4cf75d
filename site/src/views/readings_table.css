.row-controls { display: flex; align-items: center; gap: 0.375rem }

.readings { --row-background: var(--sheet) }
.readings :global(:is(th, td)) { padding-inline: 0.375rem }
.readings :global(th) { padding-block: 0.25rem 0.375rem; background: var(--sheet); vertical-align: top }
.readings :global(tbody tr) { --row-background: var(--sheet) }
