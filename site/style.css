@import "stet/look";

/* The build works out the page's colors from this one. */
@palette { color: #c2502a; gray: warm }

:root {
  --radius: 0.75rem;
  --font-size: 15px;
  --font-heading: "Iowan Old Style", "Palatino Linotype", Georgia, serif;
  --background: light-dark(#fdf9f3, #171412);
}

h1, h2, p, .legend { overflow-wrap: anywhere }
h2 { font-family: var(--font-heading); font-size: 1.4rem }

/* Each kind of activity has the same color wherever it appears. */
.kind-rest { --kind: #8d97dc }
.kind-play { --kind: #43a68d }
.kind-mischief { --kind: #d9503c }
.kind-scrounging { --kind: #e8b33f }

.tinted {
  background: color-mix(in srgb, var(--kind) 18%, var(--card));
  color: color-mix(in srgb, var(--kind) 50%, var(--foreground));
}

/* Unlike `end`, this leaves an item at the start of its line if the row wraps. */
.apart { justify-content: space-between }

.legend { gap: 0.25rem 1rem; margin: 0; padding: 0; font-size: 0.8125rem }
.legend li { display: flex; gap: 0.375rem; align-items: center }
.swatch { flex: none; width: 0.75rem; height: 0.75rem; border-radius: 3px }

/* A wide column beside a narrower one. On a phone they're one above the other. */
.spread { display: grid; grid-template-columns: minmax(0, 1fr); gap: 1.25rem; align-items: start }

@media (min-width: 56rem) {
  .spread { grid-template-columns: minmax(0, 3fr) minmax(0, 2fr) }
}

/* The look puts a pet's navigation at the foot of a window this narrow, so messages go above it. */
@media (max-width: 48rem) {
  .toasts { --toasts-inset: auto 1rem 4.5rem auto }
  #notices { bottom: 4.5rem }
}

.inline-form { display: flex; flex-flow: row wrap; gap: 0.75rem; align-items: end; max-width: none }
.inline-form > button { align-self: end }
.inline-form > div:first-child { flex: 1 1 12rem }

.sign-in { width: 100%; max-width: 24rem; margin-inline: auto }
.signed-out { visibility: hidden }
.sign-in-again { width: 26rem; border: 0; background: none; box-shadow: none }
.sign-in-again[open] { display: grid; gap: 1rem }
.sign-in-again > .row { order: -1 }
.sign-in-again::backdrop { background: var(--background) }
fieldset[name=code] { display: contents }
