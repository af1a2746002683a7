/* The dark bar tells the two views apart from across a table. */
.bar { border: 0; background: #1d1b17; color: var(--cream) }
.caution { color: var(--gold); font-size: 0.875rem }
.caution :global(svg) { margin-inline-end: 0.4rem }
.leave { background: var(--gold); color: #1d1b17 }

main { display: grid; grid-template-columns: minmax(0, 1fr); gap: 1.25rem }

main header { display: flex; flex-wrap: wrap; align-items: center; gap: 0.5rem }
main header > :first-child { margin-inline-end: auto }
.panel header { margin-bottom: 0.75rem }
h2 { margin: 0 }

.workbench { display: grid; grid-template-columns: minmax(0, 1fr); align-items: start; gap: 0.75rem }

@media (width >= 78rem) {
  .workbench { grid-template-columns: minmax(0, 1fr) 20rem }
}

@media (width < 48rem) {
  .bar { padding-block: 0 }
  .caution { display: none }
}
