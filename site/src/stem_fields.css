section { outline: none; }

.entry {
  display: grid;
  grid-template-columns: 1fr 1fr 2rem;
  align-items: center;
  gap: 0.4rem;
  margin-top: 0.35rem;
}

.defects .entry { grid-template-columns: 1.2fr 1fr 1fr 2rem; max-width: 26rem; }
.entry :is(input, select) { width: 100%; min-width: 0; }
.entry input { text-align: end; }
.entry :global(.field-error) { order: 1; grid-column: 1 / -1; }
form.entry input:placeholder-shown { border-style: dashed; }

.heads { color: var(--muted-foreground); font-size: 0.8rem; text-align: end; }
.swelling { margin: 0.2rem 0 0; font-size: 0.8rem; }
.alert { margin: 0.6rem 0 0; }
