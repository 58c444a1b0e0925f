.guide {
  display: grid;
  grid-template-columns: 17rem minmax(0, 52rem);
  justify-content: center;
  align-items: start;
  gap: 1.2rem;
}

aside { position: sticky; top: 4.15rem; display: grid; gap: 0.8rem; }
aside p { margin: 0; font-size: 0.9rem; }
.score strong { display: block; color: var(--primary-text); font-size: 2rem; line-height: 1.15; }

.sheet {
  --card: #fff;
  --tint: 1;
  padding: 2.2rem 2.5rem;
  background: #fff;
  color: #1a1915;
  box-shadow: 0 1px 3px #0002, 0 8px 24px #0001;
}

.sheet > header {
  display: flex;
  flex-wrap: wrap;
  align-items: baseline;
  justify-content: space-between;
  gap: 0 1rem;
  border-bottom: 3px solid var(--forest);
}

.sheet h2 { margin: 0; font-family: var(--font-heading); font-size: 2rem; }
.sheet > header p { margin: 0; font-size: 1.1rem; overflow-wrap: anywhere; }

.share { margin: 0.8rem 0 0; }
/* A printer may leave out colors and backgrounds, so this stands out by its border and weight. */
.sheet .caution { margin: 0.8rem 0 0; border: 2px solid; font-weight: 700; }

.steps { margin: 1rem 0; padding-inline-start: 1.3rem; }
.steps li { margin-block: 0.2rem; }
.sheet :global(.crew-card) { font-size: 1.05rem; }
.left-off { margin: 0.8rem 0 0; }

.examples h3 {
  margin: 1.8rem 0 0;
  font-family: var(--font-heading);
  font-size: 1.3rem;
  break-after: avoid;
}

.examples > p { margin: 0 0 0.5rem; font-size: 0.85rem; break-after: avoid; }

.example {
  --picture-height: 2.4rem;
  padding-block: 0.5rem;
  border-top: 1px solid var(--border);
  break-inside: avoid;
}

h4 { display: flex; justify-content: space-between; gap: 1rem; margin: 0; font-size: 0.95rem; }
h4 small { color: var(--muted-foreground); font-weight: 400; }

.marks {
  display: flex;
  flex-wrap: wrap;
  gap: 0 1.1rem;
  margin: 0.9rem 0 0;
  padding: 0;
  list-style: none;
  font-size: 0.8rem;
}

.marks li { margin: 0; }

@media screen and (max-width: 860px) {
  .guide { grid-template-columns: minmax(0, 1fr); }
  aside { position: static; }
  .sheet { padding: 1.2rem 0.8rem; }
  .sheet :global(.crew-card) { font-size: 0.85rem; }
  .sheet :global(.crew-card td:nth-child(n + 4)) { white-space: normal; }
}

@media print {
  .guide { display: block; }
  aside { display: none; }
  .sheet { padding: 0; box-shadow: none; }
}
