.constants { display: flex; flex-wrap: wrap; gap: 0.625rem; margin: 0; padding: 0; list-style: none }

li {
  display: grid;
  flex: 1 1 auto;
  align-content: space-between;
  gap: 0.375rem;
  max-width: 22rem;
  padding: 0.625rem 0.75rem;
  border: 1px solid var(--border);
  border-radius: var(--radius);
  break-inside: avoid;
}
