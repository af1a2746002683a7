.legend { display: flex; flex-wrap: wrap; gap: 0 1rem; margin: 0 0 0.5rem; font-size: 0.8rem }
.legend span { display: flex; align-items: center; gap: 0.35rem }
.legend span::before { content: ""; width: 1.1rem; border-top: 2px solid }
.legend .replaces::before { border-top-width: 4px }
.legend .excludes::before { border-top-style: dashed }

.map { display: grid; grid-template-columns: minmax(0, max-content) auto; justify-content: center; gap: 0.4rem }

.names button {
  display: block;
  width: 100%;
  min-height: 0;
  overflow: hidden;
  text-align: end;
  text-overflow: ellipsis;
  white-space: nowrap;
}

.names button:hover { text-decoration: underline }

circle, .arrow { fill: currentColor }
g { transition: opacity 0.15s }
.faded { opacity: 0.12 }

.arc { fill: none; stroke: currentColor; stroke-width: 1.5 }
.replaces .arc { stroke-width: 3 }
.excludes .arc { stroke-dasharray: 5 4 }

.dead-end {
  margin: 0.75rem 0 0;
  padding: 0.6rem 0.8rem;
  border-radius: var(--radius);
  background: color-mix(in srgb, var(--gold) 22%, var(--card));
  font-size: 0.85rem;
}
