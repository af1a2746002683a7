.levels {
  display: grid;
  grid-template-columns: repeat(3, minmax(0, 1fr));
  gap: 0.75rem;
}

.level {
  position: relative;
  display: flex;
  flex-direction: column;
  padding: 1rem 1.25rem 1.25rem;
  border: 1px solid var(--border);
  border-radius: 14px;
  background: var(--card);
  transition: background 0.2s, color 0.2s, border-color 0.2s;
}

.level:hover { border-color: var(--primary) }
.level:has(:focus-visible) { outline: 2px solid var(--ring); outline-offset: 2px }
.level.chosen { border-color: var(--forest); background: var(--forest); color: var(--cream) }

button {
  display: flex;
  align-items: center;
  justify-content: space-between;
  position: static;
  width: 100%;
  outline: none;
  color: inherit;
  font-weight: 600;
}

/* The button reaches over its whole card. */
button::before { content: ""; position: absolute; inset: 0 }

button::after {
  content: "";
  box-sizing: border-box;
  width: 1.15rem;
  height: 1.15rem;
  border: 1.5px solid var(--input);
  border-radius: 50%;
}

.chosen button::after { border: 5px solid var(--gold) }

.level-price { margin: 0.2rem 0 0.7rem; font: 2.1rem/1.15 var(--font-heading) }
.level-note { margin: -0.6rem 0 0.7rem; font-size: 0.875rem }
.saving { color: var(--requires); font-weight: 600 }
.chosen .saving { color: var(--gold) }

ul { display: grid; gap: 0.2rem; margin: 0; padding: 0; font-size: 0.875rem; list-style: none }
li { display: flex; align-items: center; gap: 0.45rem }
li :global(svg) { flex: none; width: 0.9rem; color: var(--primary-text) }
.chosen li :global(svg) { color: var(--gold) }
.chosen .muted { color: inherit }
del { opacity: 0.75 }

.with-extras { margin: auto 0 0; padding-top: 0.7rem; font-size: 0.875rem; font-weight: 600 }

@media (width < 40rem) {
  .levels { grid-template-columns: minmax(0, 1fr) }
  .level-price { font-size: 1.7rem }
  ul { grid-template-columns: 1fr 1fr; font-size: 0.8rem }
}
