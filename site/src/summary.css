.summary {
  display: flex;
  flex-wrap: wrap;
  align-items: center;
  justify-content: space-between;
  gap: 0.75rem 1rem;
}

.mill { display: flex; flex-wrap: wrap; align-items: center; gap: 0 0.75rem; }
.mill button { color: var(--muted-foreground); font-weight: 400; }
/* With a handling cost, this is too long for one line on a small phone. */
.mill button { max-width: 100%; height: auto; white-space: normal; text-align: start; text-wrap: balance; }
h2 { margin: 0; font-family: var(--font-heading); font-size: 1.45rem; overflow-wrap: anywhere; }

/* This fits in the totals' row if it can, so that the grid doesn't move when it comes or goes. */
.refusals { display: grid; margin: 0; font-size: 0.85rem; line-height: 1.35; overflow-wrap: anywhere; }
