.lines :global(tr:not(:hover)) { --row-background: var(--card) }
.lines :global(thead th) { background: var(--card) }

.row-link { display: flex; align-items: center; gap: 0.5rem }
.row-link :global(svg) { flex: none; width: 0.8rem; color: var(--muted-foreground) }
