header { display: flex; margin: 0; align-items: center; justify-content: space-between; gap: 0.5rem }
.lead { display: grid; justify-items: start; gap: 0.35rem; margin-block: 0.15rem 0.5rem }
.summary { margin: 0; color: var(--muted-foreground) }
h2 { margin: 0 }
ul { margin: 0; padding: 0; list-style: none }
h3 { margin-block: 0.75rem 0.25rem; font-size: 1.1rem }

.wearers li {
  display: grid;
  grid-template-columns: auto 7.25rem minmax(0, 1fr);
  align-items: center;
  gap: 0.5rem;
  min-height: 3.6rem;
  border-top: 1px solid var(--border);
}

.who, .cold { display: grid; line-height: 1.25; overflow-wrap: anywhere }
small { font-size: 0.8rem }
.cold { padding-inline-start: 0.5rem; justify-items: start; color: var(--muted-foreground); font-size: 0.9rem }
.resting { display: grid; grid-template-columns: repeat(auto-fill, minmax(9.5rem, 1fr)) }

@media print {
  .lead button { display: none }
}
