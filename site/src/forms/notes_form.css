h2 { margin: 0 }
.whereabouts { margin: 0; padding: 0; list-style: none }

li {
  display: grid;
  grid-template-columns: auto minmax(0, 1fr) min(11rem, 42%);
  align-items: center;
  gap: 0.5rem;
  min-height: 3.25rem;
  margin: 0;
  padding-block: 0.25rem;
  border-top: 1px solid var(--border);
}

li div, label { line-height: 1.25; overflow-wrap: anywhere }
.estimate { white-space: normal }
select { width: 100%; min-width: 0; text-overflow: ellipsis }
footer { flex-wrap: wrap }
.guesses { margin-inline-end: auto }

@media (max-width: 600px) {
  .guesses { flex-basis: 100% }
}
