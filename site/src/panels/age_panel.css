h2 { margin: 0 }
p { margin-block: 0.15rem 0.5rem; color: var(--muted-foreground) }
ol { margin: 0; padding: 0; list-style: none }
li { display: flex; align-items: center; gap: 0.5rem; min-height: 3.6rem; border-top: 1px solid var(--border) }
li div { display: grid; line-height: 1.25; overflow-wrap: anywhere }
small { color: var(--muted-foreground); font-size: 0.8rem }
.reading { flex: none; margin-inline-start: auto; text-align: end }
