.welcome { display: grid; justify-items: start; gap: 1rem; padding-block: 1rem }
h2 { margin: 0 }
ol { display: grid; gap: 0.6rem; margin: 0; padding-inline-start: 1.4rem; list-style: decimal }
.next-steps { margin-block: 0.75rem; --gap: 0.5rem }
