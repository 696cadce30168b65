.strip {
  display: grid;
  grid-template-columns: 2.25rem repeat(24, minmax(0, 1fr));
  gap: 2px;
  align-items: center;
  width: 100%;
  padding: 0.25rem;
  border-radius: 0.375rem;
  text-align: start;
}

button.strip:hover, .strip[aria-current] { background: var(--secondary) }
.strip[aria-current] small { font-weight: 700 }

/* Each label begins where its part of the day does: at 0:00, 7:00, 12:00 and 17:00. */
.axis small { grid-column: span 5; font-size: 0.6875rem }
.axis .night { grid-column: span 7 }

.slot { display: flex; gap: 1px; height: 1.125rem; overflow: hidden; border-radius: 3px; background: var(--muted) }
.slot .square { flex: 1 }
.square { background: var(--kind) }
