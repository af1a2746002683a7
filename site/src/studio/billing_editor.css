fieldset { display: grid; gap: 0.5rem; margin: 0; padding: 0; border: 0 }
legend { margin: 0; padding: 0; font-weight: 600 }
fieldset > button { justify-self: start }

.fields { display: grid; grid-template-columns: repeat(3, minmax(0, 1fr)); align-items: end; gap: 0.4rem 0.6rem }
.long { grid-column: span 2 }
.payment { grid-template-columns: minmax(0, 3fr) minmax(0, 2fr) auto }

/* The reason that a figure was refused goes under its whole row. */
.fields :global(.field-error) { grid-column: 1 / -1; order: 1 }
