.spread { display: grid; grid-template-columns: minmax(0, 1fr); gap: 1.25rem; align-items: start }

@media (min-width: 56rem) {
  .spread { grid-template-columns: minmax(0, 3fr) minmax(0, 2fr) }
}
