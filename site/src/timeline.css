.timeline { display: flex; align-items: center; gap: 0.75rem; padding: 0.75rem 1rem }
input { flex: 1; min-width: 0 }
output { font: 600 1.25rem var(--font-heading); font-variant-numeric: tabular-nums lining-nums; white-space: nowrap }
