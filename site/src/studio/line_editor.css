.thirds { display: grid; grid-template-columns: repeat(3, minmax(0, 1fr)); align-items: end; gap: 0.4rem 0.6rem }
.thirds small { grid-column: 1 / -1 }

.delete { margin-inline-end: auto; color: var(--excludes) }

/* The reason that a figure was refused goes under its whole row. */
.thirds :global(.field-error) { grid-column: 1 / -1; order: 1 }
