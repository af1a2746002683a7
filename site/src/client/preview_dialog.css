.preview { width: min(34rem, 100vw - 1.5rem); gap: 0 }
.preview > * { margin: 0 }

h2 { font-size: 1.7rem }
.preview > p.muted { margin-block: 0.2rem 1rem }

.group {
  display: grid;
  grid-template-columns: 5.5rem minmax(0, 1fr);
  align-items: baseline;
  padding-block: 0.45rem;
  border-top: 1px solid var(--border);
}

h3 { font: 700 0.72rem var(--font-sans); letter-spacing: 0.08em; text-transform: uppercase }
.group-adds h3 { color: var(--requires) }
.group-drops h3 { color: var(--excludes) }
.group-reprices h3 { color: var(--replaces) }

ul { margin: 0; padding: 0 }

.totals {
  display: flex;
  flex-wrap: wrap;
  align-items: center;
  justify-content: end;
  gap: 0.6rem;
  padding-block: 0.8rem 1.1rem;
  border-top: 1px solid var(--foreground);
}

.totals > :first-child { margin-inline-end: auto }
.totals strong { color: var(--foreground); font: 1.9rem/1 var(--font-heading) }

footer { display: flex; flex-wrap: wrap; justify-content: end; gap: 0.5rem }
