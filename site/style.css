@import "stet/look";

@palette { color: #0f6b68; gray: warm }

:root {
  --radius: 10px;
  --paper: light-dark(#f6f2ea, #100f0d);
  --arabic: "Noto Naskh Arabic", "Geeza Pro", "Segoe UI", Tahoma, "DejaVu Sans", sans-serif;
  /* A heavy line would run along the joins of Arabic letters, and hide them. */
  --struck: line-through 1px color-mix(in oklab, var(--destructive) 45%, transparent);
  --mono: ui-monospace, "SF Mono", Menlo, Consolas, "DejaVu Sans Mono", monospace;
}

html, body { background: var(--paper) }

/* Each kind of key has one hue, wherever it's drawn. A fallback is striped as well as colored. */

[data-tone] {
  --chroma: 1;
  --fill: light-dark(oklch(0.92 calc(0.07 * var(--chroma)) var(--hue)), oklch(0.35 calc(0.06 * var(--chroma)) var(--hue)));
  --ink: light-dark(oklch(0.36 calc(0.11 * var(--chroma)) var(--hue)), oklch(0.91 calc(0.07 * var(--chroma)) var(--hue)));
  --dashes: 1px dashed color-mix(in oklch, var(--ink) 55%, transparent);
  --stripes: repeating-linear-gradient(135deg, var(--fill) 0 4px, color-mix(in oklab, var(--fill) 20%, var(--card)) 4px 8px);
}

[data-tone="zero"] { --hue: 300 }
[data-tone="one"] { --hue: 255 }
[data-tone="two"] { --hue: 350 }
[data-tone="few"] { --hue: 75; --chroma: 1.4 }
[data-tone="many"] { --hue: 175; --chroma: 0.7 }
[data-tone="other"] { --hue: 260; --chroma: 0.15 }
[data-tone="word"] { --hue: 215; --chroma: 0.7 }

[data-tone="exact"] {
  --fill: light-dark(#33363f, #d9dbe3);
  --ink: light-dark(#fff, #17181c);
}

/* The frame */

.page { max-width: 100rem; margin-inline: auto; padding: 1rem 1.5rem 2rem }

.masthead {
  display: flex;
  flex-wrap: wrap;
  align-items: center;
  gap: 0.75rem;
  margin-block-end: 1rem;

  hgroup { flex: 1 1 14rem }
  h1 { margin: 0; font: 600 1.35rem/1.2 Georgia, "Times New Roman", serif }
  p { margin: 0; color: var(--muted-foreground); font-size: 0.875rem }
}

.logo {
  display: grid;
  place-items: center;
  width: 2.75rem;
  height: 2.75rem;
  border-radius: var(--radius);
  background: var(--primary);
  color: var(--primary-foreground);
  font: 700 1.05rem var(--arabic);
}

.desk {
  display: grid;
  grid-template-columns: minmax(22rem, 1fr) minmax(0, 2fr);
  align-items: start;
  gap: 1rem;
}

.side, .results { display: grid; grid-template-columns: minmax(0, 1fr); gap: 1rem }

.panel {
  padding: 0.75rem 1rem 1rem;
  border: 1px solid var(--border);
  border-radius: calc(var(--radius) + 4px);
  background: var(--card);

  > header {
    display: flex;
    flex-wrap: wrap;
    align-items: center;
    gap: 0.25rem 0.5rem;
    min-height: 2rem;
    margin-block-end: 0.5rem;
  }

  h2 { margin: 0 auto 0 0; font-size: 0.95rem }
}

/* The source and the findings stay in sight while a long tree scrolls past. */
@media (width >= 64rem) {
  .side { position: sticky; top: 1rem; max-height: calc(100dvh - 2rem); overflow-y: auto }
}

@media (width < 64rem) {
  .page { padding-inline: 0.75rem }
  .desk { grid-template-columns: minmax(0, 1fr) }
}
