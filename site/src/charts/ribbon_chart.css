.scroller { display: flex; align-items: end; overflow-x: auto; --portrait-size: 1.9rem; --coat-size: 1.7rem }

.row-names { position: sticky; left: 0; z-index: 3; align-self: stretch; align-content: end; flex: none; background: var(--card) }
.row-names div { display: flex; align-items: center; gap: 0.4rem; max-width: 8rem; padding-inline-end: 0.6rem }
.row-names span { overflow: hidden; font-weight: 600; text-overflow: ellipsis; white-space: nowrap }

.plot { position: relative; display: grid; flex: 1 0 auto; grid-auto-columns: minmax(50px, 1fr); grid-auto-flow: column }
.column { display: grid; grid-template-columns: minmax(0, 1fr); gap: 0; padding: 0; border: 0; border-radius: 8px; outline-offset: -2px }
.column:hover { background: var(--secondary) }
.column[aria-pressed="true"] { background: var(--lamplight) }

.year { padding-block: 0.45rem; color: var(--muted-foreground); font-size: 0.7rem; letter-spacing: -0.02em; text-align: center; white-space: nowrap }
.present .year { color: var(--primary-text); font-weight: 700 }
.attic { position: relative; background: #c9a06038 }
.cell { position: relative; display: grid; place-items: center; border-top: 1px solid transparent }
.growing { border-color: var(--border); background: #c9a06012 }
.bead { z-index: 2; display: grid; transition: opacity 0.3s }
.snowflake { z-index: 2; display: grid; color: var(--frost) }
.past .snowflake { opacity: 0.4 }
.shelved { position: absolute; left: 0; z-index: 2; translate: 0 -50% }
.shelved.odd { left: 12px }
.marks { position: absolute; inset: 0 auto 0 0; z-index: 2; display: grid; grid-template-rows: repeat(3, auto); grid-auto-flow: column; grid-auto-columns: minmax(0, 13px); align-content: center; max-width: 100% }

.ribbons { position: absolute; inset: auto 0 0; width: 100%; pointer-events: none }

.ribbons path {
  fill: currentcolor;
  stroke: currentcolor;
  stroke-width: 1.5;
  vector-effect: non-scaling-stroke;
  opacity: 0.72;
  cursor: pointer;
  pointer-events: painted;
  transition: opacity 0.3s;
}

.ribbons path:hover { opacity: 1 }
.ribbons .dimmed, .bead.dimmed { opacity: 0.14 }
.legend { display: flex; flex-wrap: wrap; gap: 0.25rem; margin: 0; padding: 0; list-style: none }

/* Paper can't be scrolled, so the columns narrow, and their labels turn to fit. */
@media print {
  .plot { flex: 1 1 0; grid-auto-columns: minmax(0, 1fr) }
  .year { justify-self: center; padding-block: 0; padding-inline: 0.45rem; writing-mode: vertical-rl }
  .cell { grid-template-columns: minmax(0, 1fr) }
  .bead, .snowflake { max-width: 100%; grid-template-columns: minmax(0, 1fr); --coat-size: 100% }
  .bead { width: 1.7rem }

  /* An inline box is cut straight across at a sheet's end, which keeps each name beside its row. */
  section.chapter { display: block }
  .scroller { display: inline-flex; width: 100%; margin-block: 1rem; vertical-align: top }
  .legend { margin-top: 0.5rem }
}
