@import "stet/look";

@palette { color: #b23a2b; gray: warm }

:root {
  --font-heading: "Iowan Old Style", "Palatino Linotype", Palatino, Georgia, "Liberation Serif", serif;
  --font-size: 16px;
  --radius: 10px;
  --paper: light-dark(#f7f1e5, #100e0c);
  --paper-edge: light-dark(#e3d8c2, #34363d);
  --lamplight: light-dark(#fbe6c0, #4a3b22);
  --frost: light-dark(#5b83ad, #86a9cf);
}

:root, body { background: var(--paper) }

main {
  display: grid;
  grid-template-columns: minmax(0, 1fr);
  gap: 1.25rem;
  max-width: 80rem;
  margin-inline: auto;
  padding: 1.25rem clamp(0.5rem, 2.5vw, 2rem) 4rem;
}

h1, h2, h3 { font-family: var(--font-heading); letter-spacing: 0 }
h1 { font-size: clamp(1.6rem, 3vw, 2.1rem) }
h2 { font-size: 1.45rem }
hgroup p { color: var(--muted-foreground) }

.masthead { display: flex; flex-wrap: wrap; align-items: center; justify-content: space-between; gap: 0.75rem }

.sheet {
  border: 1px solid var(--paper-edge);
  border-radius: 16px;
  background: var(--card);
  box-shadow: 0 1px 3px #5a3c1414;
}

.chapter { display: grid; grid-template-columns: minmax(0, 1fr); gap: 1rem; padding: clamp(0.75rem, 2vw, 1.25rem) }

.stage { display: grid; grid-template-columns: minmax(0, 1fr) 23rem; gap: 1.25rem }
.theater { overflow: hidden; align-self: start }

/* The house sets the height of the row, so the page doesn't jump as the winters play. */
.sidebar { contain: size; min-height: 30rem; overflow-y: auto; padding: 0.25rem 1rem 0.5rem }
.sidebar [role=tab] { flex: 1; justify-content: center }
.sidebar [role=tabpanel] { margin: 0; padding: 0.75rem 0 0 }

/* Every estimate is in italics, after a ≈. */
.estimate { color: var(--muted-foreground); font-style: italic; white-space: nowrap }

.chapter > header { display: flex; flex-wrap: wrap; align-items: center; justify-content: space-between; gap: 0.75rem; margin: 0 }
.tools { --gap: 0.35rem }

/* The cards of the cousins and the coats. */
.tiles { display: grid; grid-template-columns: repeat(auto-fill, minmax(var(--tile-width, 13.5rem), 1fr)); gap: 0.75rem; margin: 0; padding: 0; list-style: none; outline: none }
.tiles:empty { display: none }
.tiles > li { display: flex; flex-direction: column; gap: 0.6rem; padding: 0.75rem; border-radius: 12px; background: var(--paper); overflow-wrap: anywhere }
.tiles header { display: flex; align-items: center; gap: 0.6rem; --portrait-size: 3rem; --coat-size: 3.25rem }
.tiles h3 { margin: 0; font-size: 1.2rem }
.tiles small { color: var(--muted-foreground); font-size: 0.8rem }
.tiles p { margin: 0 }
.tiles footer { display: flex; gap: 0.35rem; margin-top: auto }

/* The forms. */
dialog { width: min(32rem, 100vw - 1rem); max-width: none }
.form-title { display: flex; align-items: center; justify-content: start; gap: 0.75rem; --portrait-size: 4rem; --coat-size: 4rem }
.form-title h2 { margin: 0; font-size: 1.45rem; overflow-wrap: anywhere }
.pair, .trio { display: grid; align-items: start; gap: 0.75rem }
.pair { grid-template-columns: repeat(auto-fit, minmax(9.5rem, 1fr)) }
.trio { grid-template-columns: repeat(auto-fit, minmax(8.75rem, 1fr)) }
.new-mark { display: flex; flex-wrap: wrap; align-items: end; gap: 0.75rem }
.new-mark label { flex: 1 1 8.5rem; min-width: 0 }
.hint { display: block; margin-top: 0.4rem }
/* A refusal is scrolled clear of the window's foot, where a notice may be showing. */
#problem { scroll-margin-block: 1rem 6rem }
.remove { margin-inline-end: auto }
.swatches { display: flex; flex-flow: row wrap; gap: 0.4rem; margin: 0; padding: 0; border: 0 }
.swatches legend { font-size: 1rem; font-weight: 500 }
.swatch { appearance: none; width: 1.8rem; height: 1.8rem; margin: 0; border: 1px solid #0003; border-radius: 50%; background-image: none; cursor: pointer }
.swatch:checked { box-shadow: inset 0 0 0 3px var(--popover), 0 0 0 2px var(--foreground) }

@media (max-width: 960px) {
  .stage { grid-template-columns: minmax(0, 1fr) }
  .sidebar { contain: none; min-height: 0 }
}

@media (max-width: 600px) {
  .dated { display: grid; line-height: 1.2 }
}

@media print {
  .sidebar { contain: none }
  .tools, .timeline, .keeping, .tiles button, .chapter > header button { display: none !important }
  .sheet { break-inside: avoid }

  /* Chromium can leave out a grid's row that it moves to the next page, so the sections are blocks. */
  main { display: block }
  main > :is(.stage, .chapter, .alert) { margin-top: 1.25rem }
}

@media print and (max-width: 960px) {
  .stage { display: block }
  .sidebar { margin-top: 1.25rem }
}
