.printout { background: white; color: var(--foreground); font-size: 0.9rem }

@media screen {
  .printout {
    box-sizing: border-box;
    max-width: 50rem;
    margin-inline: auto;
    padding: clamp(1.25rem, 5vw, 4rem);
    box-shadow: 0 1px 3px #0002, 0 1rem 3rem #0001;
  }
}

header {
  display: flex;
  align-items: baseline;
  justify-content: space-between;
  gap: 1rem;
  padding-bottom: 0.6rem;
  border-bottom: 3px solid var(--forest);
}

header strong { font: 1.3rem var(--font-heading) }
hgroup { margin-top: 1.5rem }
h1 { font-size: 2rem }

table { display: table; width: 100%; border-collapse: collapse }
tr { break-inside: avoid }

th, td {
  height: auto;
  padding: 0.35rem 0;
  border-bottom: 1px solid var(--border);
  vertical-align: baseline;
}

th { font-weight: 400; text-align: start; white-space: normal; overflow-wrap: anywhere }
th.eyebrow { padding-top: 1.3rem; font-weight: 600 }
th strong, td { color: var(--foreground); font-size: 0.9rem }
th em { margin-inline-start: 0.6rem }
th small { display: block; color: var(--muted-foreground) }
td { padding-inline-start: 1rem; text-align: end }

.grand-total {
  display: flex;
  justify-content: space-between;
  margin: 0;
  padding-top: 0.7rem;
  font: 1.6rem var(--font-heading);
  break-before: avoid;
}

.adjustments, .payments { break-inside: avoid }
.subtotal > * { padding-top: 1.3rem }

.declined { margin-top: 1.6rem; color: var(--muted-foreground); break-inside: avoid }
ul { margin: 0; padding: 0; columns: 14rem 2; column-gap: 3rem }
li { display: flex; justify-content: space-between; gap: 1rem; margin: 0; break-inside: avoid }

.terms { margin: 1.4rem 0 0; white-space: pre-line }

footer { display: grid; grid-template-columns: 2fr 1fr; gap: 3rem; margin-top: 3rem; break-inside: avoid; break-before: avoid }
footer span { padding-top: 0.2rem; border-top: 1px solid; color: var(--muted-foreground) }
