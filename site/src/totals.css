.totals { position: relative; display: flex; flex-wrap: wrap; gap: 0.5rem 2.25rem; margin: 0 0 0 auto; }
.totals div { display: block; }
dt { color: var(--muted-foreground); font-size: 0.8rem; font-weight: 400; }
dd { margin: 0; font-size: 1.35rem; font-weight: 650; line-height: 1.25; white-space: nowrap; }

/* This comes and goes, so it stays out of the flow. */
.latest { position: absolute; top: 0; right: calc(100% + 1rem); text-align: end; white-space: nowrap; }
.gain { font-size: 0.85rem; }

@media (max-width: 640px) {
  .totals { display: grid; grid-template-columns: 1fr 1fr; column-gap: 1rem; width: 100%; }
  dd { font-size: 1.1rem; }
  .latest { right: calc(50% + 0.5rem); }
  .latest :is(dt, dd) { font-size: 0.7rem; }
}
