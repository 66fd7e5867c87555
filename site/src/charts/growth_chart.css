.scroller { overflow-x: auto }
.growth { display: block; width: 100%; min-width: 52rem }
text { fill: var(--muted-foreground); font-size: 13px; text-anchor: middle }
.heights text { text-anchor: end }
.heights line { stroke: var(--border) }
.cursor line { stroke: var(--lamplight); stroke-width: 14 }
.cursor text { fill: var(--foreground); font-weight: 600 }
.line path { fill: none; stroke: currentcolor; stroke-width: 2; stroke-dasharray: 5 5 }
.line circle { fill: currentcolor; stroke: var(--card); stroke-width: 1.5 }
.key { display: flex; flex-wrap: wrap; gap: 0.25rem 1.25rem; margin: 0; padding: 0; list-style: none }
.key li { display: flex; align-items: center; gap: 0.4rem; margin: 0; overflow-wrap: anywhere }
.key span { flex: none; width: 0.75rem; height: 0.75rem; border-radius: 50% }
@media print { .growth { min-width: 0 } }
