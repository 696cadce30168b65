.welcome { display: grid; gap: 0.75rem; max-width: 30rem; margin-inline: auto; text-align: center }
.litter { display: grid; grid-template-columns: repeat(4, 1fr) }
h1 { font-size: 2.25rem }
