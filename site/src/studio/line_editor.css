.editor { width: min(34rem, 100vw); max-width: none; padding-bottom: 0 }

form { display: flex; flex: 1; flex-direction: column; gap: 0.9rem; min-height: 100% }
h2 { font-size: 1.7rem }

.thirds { display: grid; grid-template-columns: repeat(3, minmax(0, 1fr)); align-items: end; gap: 0.4rem 0.6rem }
.thirds small { grid-column: 1 / -1 }

/* The buttons, and any problem, stay in sight when the form is taller than the window. */
.actions {
  position: sticky;
  bottom: 0;
  display: flex;
  flex-wrap: wrap;
  justify-content: end;
  gap: 0.5rem;
  margin-top: auto;
  padding-block: 0.75rem 1rem;
  background: var(--popover);
}

.alert { width: 100%; margin: 0 }
.delete { margin-inline-end: auto; color: var(--excludes) }
