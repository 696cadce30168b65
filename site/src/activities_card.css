.listing { display: grid; grid-template-columns: minmax(0, 1fr) repeat(3, auto); gap: 0.375rem 0.5rem }
.name { font-weight: 600; overflow-wrap: anywhere }

/* On a phone the name has a line to itself, and the buttons have room for a thumb. */
@media (max-width: 40rem) {
  .listing { grid-template-columns: minmax(0, 1fr) auto auto; gap: 0 0.25rem }
  .name { grid-column: 1 / -1 }
  .listing > :global(.badge) { justify-self: start }
  .listing > button { min-height: 2.75rem }
}
