.profile { display: flex; flex-wrap: wrap; gap: 1.5rem; align-items: center; justify-content: center }
.profile > .stack { flex: 1 1 18rem }
.preview { width: 13rem; padding: 1rem; border-radius: var(--radius); background: var(--selected) }
.row { gap: 0.5rem 1.25rem }
