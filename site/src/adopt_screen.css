.papers { width: 100%; max-width: 48rem; margin-inline: auto }
.line { display: grid; grid-template-columns: 1fr auto auto; gap: 0.5rem; align-items: start }
.line input { width: 100% }
.listing { --gap: 0.5rem; padding-block-end: 1rem; border-block-end: 1px solid var(--border) }
