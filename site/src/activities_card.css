.listing { display: grid; grid-template-columns: minmax(0, 1fr) auto auto; gap: 0.375rem 0.5rem }
.name { font-weight: 600; overflow-wrap: anywhere }
