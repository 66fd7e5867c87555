.coat-button {
  display: flex;
  align-items: center;
  justify-content: start;
  gap: 0.4rem;
  min-width: 0;
  padding: 0.25rem 0.4rem;
  border-radius: var(--radius);
  font-size: 0.9rem;
  line-height: 1.25;
  text-align: start;
}

.coat-button:hover { background: var(--secondary) }
.coat-button[aria-pressed="true"] { background: var(--warning-soft); box-shadow: inset 0 0 0 1.5px var(--warning-mark) }
.coat-button > span { display: grid; overflow-wrap: anywhere }
small { color: var(--muted-foreground); font-size: 0.8rem }
