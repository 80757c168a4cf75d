.retakes {
  padding: 0.5rem 0.75rem;
  background: var(--suspect-wash);
  border-inline-start: 3px solid var(--suspect);
  border-radius: var(--radius);
}

h3 { display: flex; flex-wrap: wrap; align-items: center; gap: 0 0.375rem; color: var(--suspect); font-size: 0.9375rem }
h3 small { color: var(--muted-foreground); font-weight: 400 }

ul { display: grid; gap: 0.25rem; margin: 0; padding: 0; list-style: none }
li { display: flex; flex-wrap: wrap; align-items: center; gap: 0.25rem 0.375rem; margin: 0 }
li p { flex: 1 1 16rem; overflow-wrap: anywhere }
.retakes button { max-width: 100%; white-space: normal; overflow-wrap: anywhere; background: var(--sheet); border: 1px solid var(--border) }
.exclusions { gap: 0; padding: 0.25rem 0.75rem; color: var(--muted-foreground); background: var(--paper); border-radius: var(--radius) }
