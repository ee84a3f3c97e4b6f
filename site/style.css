@import "stet/look";

@palette { color: #1d7a5c; gray: warm }

:root {
  --radius: 10px;
  --font-heading: "Iowan Old Style", Charter, Georgia, "Liberation Serif", serif;
}

html, body { background: var(--sidebar); }

main {
  max-width: 84rem;
  margin-inline: auto;
  padding: 1.25rem clamp(0.75rem, 2.5vw, 2rem) 4rem;
}

.screen {
  display: grid;
  grid-template-columns: minmax(0, 1fr);
  gap: 1.25rem;
  padding: 0;
}

h1, h2, h3, p, dl, figure { margin: 0; }
h2 { font-family: var(--font-heading); font-size: 1.35rem; }

/* A white sheet with a heading, and sometimes buttons beside that. */
.panel {
  display: grid;
  grid-template-columns: minmax(0, 1fr);
  align-content: start;
  gap: 1rem;
  padding: clamp(0.85rem, 2vw, 1.35rem);
  border: 1px solid var(--border);
  border-radius: 14px;
  background: var(--card);

  & > header {
    display: flex;
    flex-wrap: wrap;
    align-items: center;
    justify-content: space-between;
    gap: 0.5rem 1rem;
  }
}

/* A sample has the same color wherever it's drawn. Its element sets --hue. */
.hued { --sample: oklch(0.74 0.12 var(--hue)); }

.dot {
  display: inline-block;
  flex: none;
  width: 0.7rem;
  height: 0.7rem;
  border-radius: 50%;
  background: var(--sample);
}

.tag { font-family: ui-monospace, "DejaVu Sans Mono", monospace; font-size: 0.75rem; }

/* A table takes its panel's color. */
.panel tr:not(:hover) { --row-background: var(--card); }
.panel th { background: var(--card); }

/* A refused save can bring Stet's own notice too, which would cover its toast in a narrow window. */
.toasts:has([data-kind=error]) { --toasts-inset: auto 1rem 5rem auto; }

@media print {
  html, body { background: none; }
  main { padding: 0; }

  /* A grid's row doesn't grow when a page break pushes down what's in it, so the next row would be
     printed over that. The margins stand in for the gaps, and outrank a list's own. */
  .screen, .panel { display: block; }
  .screen > * + * { margin-top: 1.25rem !important; }
  .panel > * + * { margin-top: 1rem !important; }

  /* The focus ring would be drawn through the text at each page break. */
  .screen { outline: none; }
}
