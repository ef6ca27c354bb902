@import "stet/look";

@palette { color: #5048c8; gray: warm }

:root {
  --font-heading: "Iowan Old Style", "Palatino Linotype", Palatino, Georgia, "Liberation Serif", serif;
  --mono: ui-monospace, "SF Mono", Menlo, Consolas, "DejaVu Sans Mono", monospace;
  --paper: light-dark(#faf8f3, #171614);
  --sheet: light-dark(#fff, #201f1c);
}

body { background: var(--paper) }

.masthead { padding: .7rem 1.5rem; border-bottom: 1px solid var(--border) }
.book { display: grid; grid-template-columns: 15rem minmax(0, 1fr); align-items: start }
.type { font-family: var(--mono) }

@media (max-width: 700px) {
  .book { display: block }
}
