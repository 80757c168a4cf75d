.code { font-family: var(--font-mono, ui-monospace, monospace) }
.symbols { display: flex; flex-wrap: wrap; gap: 0.375rem }

.preview {
  display: grid;
  place-items: center;
  min-height: 4.5rem;
  padding: 0.5rem;
  overflow-x: auto;
  background: var(--paper);
  border-radius: var(--radius);
}
