/* The colors, the frame and the panels that every screen shares. */

:root {
  --radius: 10px;
  --gutter: clamp(0.75rem, 2.5vw, 2rem);
  --red: light-dark(#c62836, #ff7b86);
  --blue: light-dark(#1d5fd1, #7db0ff);
  --caution: light-dark(#9a5200, #fbbf4a);
  --caution-fill: light-dark(#fff1cf, #43320f);
  --lone: light-dark(#7440c4, #c4a3ff);
  --good: light-dark(#0f766e, #4fd8c4);
  --ground: light-dark(#f3f5f7, #0e1318);
  --panel: light-dark(#ffffff, #181f27);
  font-variant-numeric: tabular-nums;
}

body { background: var(--ground) }

.red { --alliance: var(--red) }
.blue { --alliance: var(--blue) }

.shell > header {
  padding-inline: max(var(--gutter), (100% - 84rem) / 2 + var(--gutter));
  background: var(--panel);
}

.page {
  display: grid;
  grid-template-columns: minmax(0, 1fr);
  align-content: start;
  gap: 1.25rem;
  width: 100%;
  max-width: 84rem;
  margin-inline: auto;
  padding: 1.25rem var(--gutter) 4rem;
}

h1, h2, h3, p { margin: 0 }
h1 { font-size: 1.6rem; overflow-wrap: anywhere }
h2 { font-size: 1.1rem }

.panel {
  display: grid;
  grid-template-columns: minmax(0, 1fr);
  align-content: start;
  gap: 0.9rem;
  padding: 0.9rem 1rem;
  background: var(--panel);
  border: 1px solid var(--border);
  border-radius: var(--radius);
}
