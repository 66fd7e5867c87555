@import "stet/look";

@palette { color: #b23a2b; gray: warm }

:root {
  --font-heading: "Iowan Old Style", "Palatino Linotype", Palatino, Georgia, "Liberation Serif", serif;
  --font-size: 16px;
  --radius: 10px;
  --paper: light-dark(#f7f1e5, #171a22);
  --paper-edge: light-dark(#e3d8c2, #34363d);
  --lamplight: light-dark(#fbe6c0, #4a3b22);
  --frost: light-dark(#5b83ad, #86a9cf);
}

:root, body { background: var(--paper) }

main {
  display: grid;
  grid-template-columns: minmax(0, 1fr);
  gap: 1.25rem;
  max-width: 80rem;
  margin-inline: auto;
  padding: 1.25rem clamp(0.5rem, 2.5vw, 2rem) 4rem;
}

h1, h2, h3 { font-family: var(--font-heading); letter-spacing: 0 }
h1 { font-size: clamp(1.6rem, 3vw, 2.1rem) }
h2 { font-size: 1.45rem }
hgroup p { color: var(--muted-foreground) }

.masthead { display: flex; flex-wrap: wrap; align-items: center; justify-content: space-between; gap: 0.75rem }

.sheet {
  border: 1px solid var(--paper-edge);
  border-radius: 16px;
  background: var(--card);
  box-shadow: 0 1px 3px #5a3c1414;
}

.chapter { display: grid; grid-template-columns: minmax(0, 1fr); gap: 1rem; padding: clamp(0.75rem, 2vw, 1.25rem) }

.stage { display: grid; grid-template-columns: minmax(0, 1fr) 23rem; gap: 1.25rem }
.theater { overflow: hidden; align-self: start }

/* The house sets the height of the row, so the page doesn't jump as the winters play. */
.sidebar { contain: size; overflow-y: auto; padding: 1rem }

/* Every estimate is in italics, after a ≈. */
.estimate { color: var(--muted-foreground); font-style: italic; white-space: nowrap }

@media (max-width: 960px) {
  .stage { grid-template-columns: minmax(0, 1fr) }
  .sidebar { contain: none }
}
