.totals { display: flex; flex-wrap: wrap; justify-content: end; gap: 0.5rem 2.25rem; margin: 0 0 0 auto; }
.totals div { display: block; }
dt { color: var(--muted-foreground); font-size: 0.8rem; font-weight: 400; }
dd { margin: 0; font-size: 1.35rem; font-weight: 650; line-height: 1.25; white-space: nowrap; }

/* This comes and goes, so its place is kept for it. */
.latest { order: -1; min-width: 5rem; margin-inline-end: -1.25rem; text-align: end; }
.totals:not(:has(.latest))::before { width: 5rem; margin-inline-end: -1.25rem; content: ""; }
.gain { font-size: 0.85rem; }

/* The value has a row to itself, and the others go two to a row unless they're too long. */
@media (max-width: 640px) {
  .totals { justify-content: start; column-gap: 1rem; width: 100%; }
  .totals > div { flex: 1 0 calc(50% - 0.5rem); }
  .totals > div:first-child { flex-basis: 100%; }
  dd { font-size: 1.1rem; }
  .latest { order: 1; margin: 0; text-align: start; }
  .totals:not(:has(.latest))::before { content: none; }
  .gain { font-size: 0.7rem; }
}
