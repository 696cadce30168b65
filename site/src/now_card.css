.now { display: grid; padding: 0; overflow: hidden }
.details { --gap: 0.75rem; align-content: center; justify-content: center; min-width: 0; padding: 1.25rem }
.time-of-day { flex-wrap: nowrap; gap: 0.375rem; margin-block-end: -0.5rem }
.time-of-day :global(svg) { flex: none }
.until { margin-inline-end: auto }
.hunger { display: flex; gap: 0.75rem; align-items: center; white-space: nowrap }
.hunger meter { flex: 1; min-width: 0 }

@media (min-width: 56rem) {
  .now { grid-template-columns: 1fr 1fr }
  .details { padding: 1.5rem 2rem }
}
