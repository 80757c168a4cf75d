.method { width: min(44rem, 100vw - 2rem); max-width: none }
.conventions { display: grid; grid-template-columns: repeat(auto-fit, minmax(14rem, 1fr)); gap: 0.75rem }

dl { display: grid; grid-template-columns: auto 1fr; align-items: baseline; gap: 0.625rem 1rem; margin-block: 1.25rem 0 }
dt { color: var(--primary-text); font-size: inherit; font-weight: 600 }
dd { margin: 0 }

@media (max-width: 30rem) { dl { grid-template-columns: 1fr; gap: 0.25rem } }
