.chooser {
  display: grid;
  grid-template-columns: minmax(0, 1fr) 22rem;
  align-items: start;
  gap: 1.5rem 2rem;
}

hgroup { grid-column: 1 / -1 }
.choices { display: grid; grid-template-columns: minmax(0, 1fr); gap: 1.75rem }
h2 { margin-bottom: 0.75rem }

aside { display: grid; gap: 0.75rem }

@media (width >= 62rem) {
  aside { position: sticky; top: 4.5rem; max-height: calc(100dvh - 5rem); overflow-y: auto }
}

@media (width < 62rem) {
  .chooser { grid-template-columns: minmax(0, 1fr) }
}
