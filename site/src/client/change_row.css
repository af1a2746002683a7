.change {
  display: grid;
  grid-template-columns: minmax(0, 1fr) auto;
  column-gap: 1rem;
  margin: 0;
  padding-block: 0.3rem;
  animation: arrive 0.25s ease-out;
}

small { grid-column: 1 / -1; color: var(--muted-foreground) }

@keyframes arrive {
  from { opacity: 0; translate: 0 -0.25rem }
}
