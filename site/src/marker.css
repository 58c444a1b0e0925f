.marker {
  position: relative;
  cursor: crosshair;
  touch-action: pan-y pinch-zoom;
  user-select: none;
}

.stretch {
  position: absolute;
  inset-block: 0;
  display: grid;
  align-content: start;
  justify-content: center;
  border-inline: 1px solid var(--crook-text);
  background: color-mix(in oklab, var(--crook-text) 22%, transparent);
}

.stretch span {
  padding: 0 0.3rem;
  border-radius: 4px;
  background: var(--foreground);
  color: var(--card);
  font-size: 0.75rem;
  white-space: nowrap;
}

.pens {
  display: flex;
  flex-wrap: wrap;
  align-items: center;
  gap: 0.6rem;
  margin-top: 1.1rem;
  color: var(--muted-foreground);
  font-size: 0.85rem;
}
