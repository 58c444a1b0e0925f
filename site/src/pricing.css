.pricing { display: grid; grid-template-columns: minmax(0, 1fr); gap: 0.6rem; }
.pricing > header { display: flex; flex-wrap: wrap; align-items: center; gap: 0.25rem 0.75rem; }
.pricing :global([role=tablist]) { max-width: 100%; margin: 0; }
.pricing :global([role=tab]) { display: flex; align-items: center; gap: 0.45rem; }
.pricing small { color: var(--muted-foreground); font-weight: 400; }
.key { margin-inline-start: auto; }

.boards { display: flex; flex-wrap: wrap; gap: 0.7rem 0.9rem; margin: 0; padding: 0; }
.boards > :global(.panel) { flex: 3 1 max(24rem, 7.5rem + var(--lengths) * 3.5rem); }
