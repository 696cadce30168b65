form { gap: 0.625rem; max-width: none; margin-top: 0.5rem }
input { width: 100% }
.acts { display: flex; flex-wrap: wrap; gap: 0.5rem }
.acts button { flex: 1 1 auto; min-height: 2.75rem }

/* This keeps its height while it's empty, so that the buttons don't jump after a press. */
.obstacles { min-height: 1lh }

@media (max-width: 32rem) {
  .acts button { flex-basis: 40% }
}
