.logs :global(.matrix td:not(:first-child)) { padding: 0; }
.logs :global(.matrix :is(th, td):not(:first-child)) { text-align: center; }

.square {
  display: block;
  width: 100%;
  height: calc(2rem - 1px);
  min-height: 0;
  padding: 0 0.15rem;
  border: 1px solid var(--card);
  border-radius: 5px;
  background: color-mix(in oklab, var(--grade) calc(var(--strength) * var(--tint)), var(--card));
  font-weight: 600;
  text-align: center;
  transition: background-color 0.25s;
}

.square:hover { border-color: var(--grade); }
.square[aria-pressed=true] { outline: 2px solid var(--primary); outline-offset: -2px; }

.unpriced {
  background: repeating-linear-gradient(135deg, var(--border) 0 1px, transparent 1px 6px);
}

.sum { padding-inline: 0.2rem; }
