svg { display: block; flex: none; width: 13px; height: 13px }
path { fill: currentcolor; stroke: var(--foreground); stroke-linejoin: round; stroke-width: 1.1 }
.note-mark { transition: opacity 0.3s }
.note-mark.dimmed { opacity: 0.14 }
.marks-key { display: flex; flex-wrap: wrap; gap: 0.25rem 1.25rem; margin: 0; padding: 0; color: var(--muted-foreground); font-size: 0.82rem; list-style: none }
.marks-key li { display: flex; align-items: center; gap: 0.35rem; margin: 0 }
