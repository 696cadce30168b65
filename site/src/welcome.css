.welcome { display: grid; gap: 0.75rem; max-width: 30rem; margin: 0 auto 1.5rem; text-align: center }
.litter { display: grid; grid-template-columns: repeat(4, 1fr) }
h1 { margin: 0.5rem 0 0; font-size: 2.25rem }
