.scene { overflow-x: auto; background: #243552 }

/* A big family's house scrolls sideways before it gets too small to read. */
svg { display: block; width: 100%; min-width: calc(var(--house-width) * 0.58); user-select: none }
@media (max-width: 600px) { svg { min-width: calc(var(--house-width) * 0.31) } }
@media print { svg { min-width: 0 } }

.trails { fill: currentcolor; stroke: currentcolor; stroke-width: 1.2; opacity: 0.8; pointer-events: none; transition: opacity 0.3s }
.trails.dimmed { opacity: 0.12 }
.coat { cursor: pointer }
.coat.followed { filter: drop-shadow(0 0 3px #fff) drop-shadow(0 0 9px #ffc83d) }

.key { display: flex; flex-wrap: wrap; align-items: center; gap: 0.35rem 0.5rem; margin: 0; padding: 0 1rem 0.75rem; color: var(--muted-foreground); font-size: 0.82rem }
.measured, .guessed { padding-inline: 0.6rem; border: 1px solid; border-radius: 1rem }
.measured { border-color: var(--foreground); background: var(--foreground); color: var(--card); font-weight: 600 }
.guessed { border-style: dashed; font-style: italic }
