@import "stet/look";

@palette { color: #1f5a46; gray: warm }

:root {
  --font-heading: "Iowan Old Style", "Palatino Linotype", Palatino, Georgia, "Liberation Serif", serif;
  --radius: 9px;
  --desk: light-dark(#f6f2ea, #151412);
  --forest: light-dark(#173f33, #1c4a3c);
  --cream: #fbf7ec;
  --gold: #ecc272;

  /* Each kind of rule keeps its color wherever it's shown. */
  --requires: light-dark(#1c6b4f, #7fd1ae);
  --replaces: light-dark(#85590a, #e6bd6d);
  --excludes: light-dark(#ac3c26, #f29c88);
}

body { background: var(--desk); overflow-wrap: break-word }
main { box-sizing: border-box; max-width: 78rem; margin-inline: auto; padding: 1.75rem 2rem 4rem }

h1, h2 { font-family: var(--font-heading); font-weight: 400; letter-spacing: -0.01em }
h1 { font-size: clamp(1.9rem, 4vw, 2.7rem); line-height: 1.1 }
h2 { font-size: 1.45rem }

.eyebrow {
  margin: 0 0 0.3rem;
  color: var(--muted-foreground);
  font: 600 0.72rem/1.4 var(--font-sans);
  letter-spacing: 0.1em;
  text-transform: uppercase;
}

.amount { font-variant-numeric: tabular-nums; white-space: nowrap }
.requires { color: var(--requires) }
.replaces { color: var(--replaces) }
.excludes { color: var(--excludes) }

/* A warning along the top of the page. */
.notice { display: flex; flex-wrap: wrap; align-items: center; gap: 0.5rem 1rem; margin: 0; border-radius: 0 }
.notice > :first-child { flex: 1 1 16rem }
.notice :is(p, ul) { margin: 0 }

.panel { padding: 1.25rem; border: 1px solid var(--border); border-radius: 14px; background: var(--card) }

/* The studio's forms that slide in from the side. */
.editor { width: min(34rem, 100vw); max-width: none; padding-bottom: 0 }
.editor form { display: flex; flex: 1; flex-direction: column; gap: 0.9rem; min-height: 100% }
.editor h2 { font-size: 1.7rem }

/* The buttons, and any problem, stay in sight when the form is taller than the window. */
.editor .actions {
  position: sticky;
  bottom: 0;
  display: flex;
  flex-wrap: wrap;
  justify-content: end;
  gap: 0.5rem;
  margin-top: auto;
  padding-block: 0.75rem 1rem;
  background: var(--popover);
}

.editor .alert { width: 100%; margin: 0 }

@media screen and (width < 40rem) {
  main { padding: 1.25rem 1rem 3rem }
}

@media (prefers-reduced-motion: reduce) {
  * { animation: none !important; transition: none !important }
}

/* The bar along the top of both views. */
.bar {
  position: sticky;
  top: 0;
  z-index: 5;
  display: grid;
  grid-template-columns: minmax(0, 1fr) auto minmax(max-content, 1fr);
  align-items: center;
  gap: 0 1rem;
  min-height: 3.5rem;
  padding-inline: max(2rem, 50% - 37rem);
  border-bottom: 1px solid var(--border);
  background: var(--card);
}

.studio-name { overflow: hidden; font: 1.25rem var(--font-heading); text-overflow: ellipsis; white-space: nowrap }
.bar .tools { display: flex; align-items: center; justify-content: end; gap: 0.35rem }
.bar [role="tablist"] { align-self: stretch; border: 0; box-shadow: none }
[role="tabpanel"] { margin: 0; padding: 0 }
html { scroll-padding-block: 6.5rem 4.5rem }

@media (width < 48rem) {
  .bar { grid-template-columns: minmax(0, 1fr) auto; padding: 0.5rem 1rem 0 }
  .bar [role="tablist"] { grid-area: 2 / 1 / auto / -1 }
  .studio-name { font-size: 1.05rem }
}

@page { margin: 16mm 18mm }

@media screen {
  .on-paper { display: none }
}

/* The look would print an open dialog in place of the page, and a dialog may show a cost. */
@media print {
  html, body { background: white }
  .on-screen { display: none !important }
  .on-paper { display: block !important }
}
