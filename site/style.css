@import "stet/look";

@palette { color: #1f5a46; gray: warm }

:root {
  --font-heading: "Iowan Old Style", "Palatino Linotype", Palatino, Georgia, "Liberation Serif", serif;
  --radius: 9px;
  --desk: light-dark(#f6f2ea, #151412);
  --forest: light-dark(#173f33, #1c4a3c);
  --cream: #fbf7ec;
  --gold: #ecc272;

  /* Each kind of rule keeps its color wherever it's shown. */
  --requires: light-dark(#1c6b4f, #7fd1ae);
  --replaces: light-dark(#85590a, #e6bd6d);
  --excludes: light-dark(#ac3c26, #f29c88);
}

body { background: var(--desk); overflow-wrap: break-word }
main { box-sizing: border-box; max-width: 78rem; margin-inline: auto; padding: 1.75rem 2rem 4rem }

h1, h2 { font-family: var(--font-heading); font-weight: 400; letter-spacing: -0.01em }
h1 { font-size: clamp(1.9rem, 4vw, 2.7rem); line-height: 1.1 }
h2 { font-size: 1.45rem }

.eyebrow {
  margin: 0 0 0.3rem;
  color: var(--muted-foreground);
  font: 600 0.72rem/1.4 var(--font-sans);
  letter-spacing: 0.1em;
  text-transform: uppercase;
}

.amount { font-variant-numeric: tabular-nums; white-space: nowrap }
.requires { color: var(--requires) }
.replaces { color: var(--replaces) }
.excludes { color: var(--excludes) }

.panel { padding: 1.25rem; border: 1px solid var(--border); border-radius: 14px; background: var(--card) }

@media screen and (width < 40rem) {
  main { padding: 1.25rem 1rem 3rem }
}

@media (prefers-reduced-motion: reduce) {
  * { animation: none !important; transition: none !important }
}
