.panel { gap: 0.5rem }
select { width: auto; max-width: min(8rem, 22vw); min-height: 2rem; padding-block: 0 }

.equation { display: flex; flex-wrap: wrap; gap: 0.25rem 1.5rem; margin: 0 }
.equation div { display: flex; align-items: baseline; gap: 0.5rem }
dt { color: var(--muted-foreground); font: italic 1.0625rem var(--font-math) }
dd { margin: 0; font-weight: 600; font-variant-numeric: tabular-nums }
