.ticks {
  display: grid;
  grid-column: 1 / -1;
  grid-template-columns: repeat(4, minmax(0, 1fr));
  gap: 0.25rem;
  width: 100%;
}

/* The whole tile can be pressed. If it's narrow, its name goes below the box and the icon. */
.tick {
  display: flex;
  flex-wrap: wrap;
  gap: 0.125rem 0.375rem;
  place-content: center;
  align-items: center;
  min-height: 2.75rem;
  padding: 0.375rem 0;
  border: 1px solid var(--border);
  border-radius: 0.5rem;
  color: var(--muted-foreground);
  font-size: 0.8125rem;
  cursor: pointer;
}

.tick:has(:checked) { background: var(--selected); color: var(--foreground) }
.tick input { margin: 0 }

@media (max-width: 40rem) {
  .tick span { width: 100%; font-size: 0.75rem; text-align: center }
}
