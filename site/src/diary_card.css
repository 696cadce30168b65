.diary { --gap: 0.75rem }
.pager { flex-wrap: nowrap; gap: 0.25rem }
ol { margin: 0.5rem 0 0; padding: 0; list-style: none }

li { position: relative; display: grid; grid-template-columns: var(--when) 2rem 1fr; gap: 0.75rem; padding-bottom: 0.875rem; --when: 6.25rem }

/* A thread joins each hour to the one before it. */
li:not(:last-child)::before {
  content: "";
  position: absolute;
  inset-block: 2rem 0;
  inset-inline-start: calc(var(--when) + 1.75rem - 1px);
  border-inline-start: 2px solid var(--border);
}

.when { display: grid; align-content: start; padding-top: 0.3rem; text-align: end; font-variant-numeric: tabular-nums }
.when small { font-size: 0.75rem }
.marker { display: grid; place-items: center; width: 2rem; height: 2rem; border-radius: 50% }
.what { min-width: 0; padding-top: 0.3rem; overflow-wrap: anywhere }
.what .row { gap: 0 0.5rem }
.what p { margin-block: 0 }
.cause { font-size: 0.875rem }

.person {
  padding-inline: 0.3em;
  border-radius: 0.3em;
  background: color-mix(in srgb, var(--primary) 16%, var(--card));
  color: var(--primary-text);
  font-weight: 600;
  box-decoration-break: clone;
}

/* A letter can carry any number of stacked accents, which would cover other words. */
.what p { overflow: clip }

.what .remark {
  display: flex;
  gap: 0.5rem;
  width: fit-content;
  margin-top: 0.375rem;
  padding: 0.3rem 0.625rem;
  border-radius: 0.5rem;
  background: var(--secondary);
  font-size: 0.875rem;
}

.remark :global(svg) { flex: none; margin-top: 0.2em; color: var(--primary-text) }

@media (max-width: 32rem) {
  li { --when: 3.9rem }
  time { font-size: 0.85rem }
}
