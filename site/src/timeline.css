.timeline { display: flex; flex-wrap: wrap; align-items: center; gap: 0.5rem 1rem; padding: 0.75rem 1rem }
.play { min-width: 6.25rem }
input { flex: 1; min-width: 6rem }
.stepper { display: flex; align-items: center; gap: 0.25rem }

output {
  min-width: 4.75rem;
  font: 600 1.25rem var(--font-heading);
  font-variant-numeric: tabular-nums lining-nums;
  text-align: center;
  white-space: nowrap;
}

@media (max-width: 600px) {
  .timeline { justify-content: space-between }
  input { order: -1; flex-basis: 100% }
}
