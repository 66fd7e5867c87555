h2 { margin: 0 }
.visit { margin: 0; padding: 0; list-style: none; outline: none }

li {
  display: grid;
  grid-template-columns: auto minmax(0, 1fr) 7rem auto;
  align-items: center;
  gap: 0.5rem;
  min-height: 3.75rem;
  margin: 0;
  padding-block: 0.25rem;
  border-top: 1px solid var(--border);
}

li label, small { line-height: 1.25; overflow-wrap: anywhere }
small { display: block; font-size: 0.8rem }
strong { white-space: nowrap }
.input { gap: 0.25rem; padding: 0 0.5rem }
.input span { margin: 0; padding: 0 }
.input input { min-width: 0; height: 2.75rem; padding: 0 1px; font-size: 1rem; font-weight: 600; text-align: end }
.estimate input { color: inherit; font-style: inherit; font-weight: 400 }
[type=checkbox] { width: 2rem; height: 2rem; margin: 0 }

@media (max-width: 600px) {
  li { gap: 0.4rem; --portrait-size: 2rem }
}
