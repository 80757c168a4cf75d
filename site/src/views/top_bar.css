.top-bar { display: flex; flex-wrap: wrap; align-items: end; gap: 0.5rem 1rem; margin-bottom: 0.75rem }
.naming { display: flex; flex: 1 1 22rem; flex-wrap: wrap; align-items: center; column-gap: 0.75rem; min-width: 0 }
.hint { font-size: 0.75rem; line-height: 1.2 }

h1 {
  display: flex;
  align-items: center;
  gap: 0.375rem;
  margin: 0;
  color: var(--primary-text);
  font: 600 0.75rem var(--font-sans);
  letter-spacing: 0.08em;
  text-transform: uppercase;
}

input {
  width: 100%;
  margin-inline-start: -0.375rem;
  padding: 0 0.375rem;
  background: none;
  border-color: transparent;
  box-shadow: none;
  font: 700 1.625rem/1.2 var(--font-heading);
  text-overflow: ellipsis;
}

input:hover { border-color: var(--border) }
.commands { display: flex; flex-wrap: wrap; align-items: center; gap: 0.25rem }

@media (max-width: 30rem) { input { font-size: 1.3125rem } }
