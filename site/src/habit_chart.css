ol { display: grid; gap: 0.75rem; margin: 0; padding: 0; list-style: none }
.label { display: flex; gap: 0.5rem; align-items: center; overflow-wrap: anywhere }
.label :global(svg) { flex: none; color: var(--kind) }
.chance { flex: none; margin-inline-start: auto; font-variant-numeric: tabular-nums }

/* The padding leaves room for the number at the end of the longest bar. */
.bar { display: flex; align-items: center; padding-inline-end: 2.75rem }
.bar strong { margin-inline-start: 0.375rem; font-size: 0.8125rem }
.part { flex: none; height: 0.875rem; border-radius: 3px; box-shadow: inset -1px 0 var(--card) }
.not-allowed .name { color: var(--muted-foreground) }
.not-allowed .part { opacity: 0.4 }

.instinct { background: light-dark(#d6cdc4, #5c544e) }
.series-1 { background: var(--chart-1) }
.series-2 { background: var(--chart-2) }
.series-3 { background: var(--chart-3) }
.series-4 { background: var(--chart-4) }
.series-5 { background: var(--chart-5) }
.series-6 { background: var(--chart-6) }
.series-7 { background: var(--chart-7) }
.series-8 { background: var(--chart-8) }

/* The four parts share the card's width, each with its icon above its name. */
.habits :global([role=tab]) { flex: 1; flex-direction: column; gap: 0.125rem; height: auto; padding: 0.375rem 0 }
.habits :global([role=tablist]) { gap: 0 }
