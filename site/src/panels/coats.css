.coats { --tile-width: 17rem }
.edit { flex: none; align-self: start; margin-inline-start: auto }
.service { font-size: 0.9rem; font-weight: 600 }
.turns { margin: 0; padding: 0 0 0 0.7rem; border-inline-start: 4px solid; font-size: 0.9rem; list-style: none }
.turns li { display: flex; align-items: baseline; justify-content: space-between; gap: 0.5rem; margin: 0 }
.turns small { flex: none; font-variant-numeric: tabular-nums }
.rest { color: var(--muted-foreground) }
.notes { margin: 0; padding: 0.3rem 0 0; border-top: 1px solid var(--paper-edge); font-size: 0.9rem; list-style: none }
.notes li { display: flex; align-items: center; gap: 0.25rem; margin: 0 }
.notes small { flex: none; margin-inline-start: auto; color: inherit; font-variant-numeric: tabular-nums; font-weight: 600 }
.notes button { flex: none }
