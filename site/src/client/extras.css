.extras {
  display: grid;
  grid-template-columns: repeat(auto-fill, minmax(min(19rem, 100%), 1fr));
  gap: 0.75rem;
}

.extra {
  display: grid;
  grid-template: auto 1fr / auto minmax(0, 1fr) auto;
  align-items: center;
  gap: 0.15rem 0.7rem;
  width: auto;
  padding: 0.9rem 1.1rem;
  border: 1px solid var(--border);
  border-radius: 12px;
  background: var(--card);
  font-size: 1rem;
  font-weight: 400;
  cursor: pointer;
  transition: border-color 0.15s, background 0.15s;
}

.extra:hover { border-color: var(--primary) }

.extra.ticked {
  border-color: var(--primary);
  background: color-mix(in srgb, var(--requires) 9%, var(--card));
}

.extra.blocked { border: 1px dashed var(--input); background: none; cursor: not-allowed }

input { width: 1.15rem; height: 1.15rem; margin: 0 }
strong { grid-area: 1 / 2 }
.amount { grid-area: 1 / 3 }

.about {
  display: flex;
  flex-direction: column;
  grid-column: 2 / -1;
  align-self: stretch;
  gap: 0.2rem;
  font-size: 0.85rem;
}

.rule { display: flex; gap: 0.35rem }
.rule :global(svg) { flex: none; width: 0.85rem; height: 1lh }

.about > :nth-last-child(2) { margin-bottom: 0.35rem }
.outcome { display: grid; padding-top: 0.5rem; border-top: 1px solid var(--border) }
