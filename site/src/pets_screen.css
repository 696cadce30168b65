.pet-cards {
  display: grid;
  grid-template-columns: repeat(auto-fill, minmax(min(14rem, 40vw), 1fr));
  gap: 1rem;
  padding: 0;
  list-style: none;
}

.pet-card { display: grid; gap: 0.5rem; justify-items: center; color: inherit; text-decoration: none }
.pet-card:hover { border-color: var(--primary) }
.backdrop { width: 100%; padding: 8% 16%; border-radius: var(--radius); background: var(--selected) }
.waiting { width: 9rem }
h2 { margin: 0.25rem 0 0 }
.empty { gap: 0.75rem }
