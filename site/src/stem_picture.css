.picture { position: relative; height: var(--picture-height, 2.9rem); margin-bottom: 0.6rem; }

svg { display: block; width: 100%; height: 100%; max-width: none; overflow: visible; }

polygon {
  fill: color-mix(in oklab, var(--grade) 42%, var(--card));
  stroke: color-mix(in oklab, var(--grade) 70%, var(--foreground));
  stroke-width: 1px;
  stroke-linejoin: round;
  vector-effect: non-scaling-stroke;
  transition: fill 0.15s;
}

.marked {
  fill: color-mix(in oklab, var(--grade) 78%, var(--card));
  stroke: var(--foreground);
  stroke-width: 2px;
}

.waste { --grade: var(--waste); stroke-dasharray: 3 2; fill-opacity: 0.6; }
.heart { fill: var(--rot); stroke: none; }

.length, .defect { position: absolute; display: grid; justify-content: center; line-height: 1; }

.length {
  inset-block: 0;
  align-content: center;
  font-size: 0.78rem;
  font-weight: 650;
  text-shadow: 0 0 3px var(--card), 0 0 3px var(--card);
}

.defect {
  top: calc(100% - 0.15rem);
  padding-top: 1px;
  border-top: 2px solid;
  font-size: 0.66rem;
  font-weight: 600;
}

.rot { color: var(--rot-text); }
.crook { color: var(--crook-text); }

.earlier { position: absolute; inset: 0.25rem 0 auto; }

.earlier span {
  position: absolute;
  height: 4px;
  border-inline: 2px solid transparent;
  background: var(--grade) padding-box;
}

.ruler { position: relative; height: 1.3rem; color: var(--muted-foreground); font-size: 0.7rem; }

.ruler span {
  position: absolute;
  bottom: 0;
  padding-left: 3px;
  border-left: 1px solid var(--border);
  white-space: nowrap;
}

.legend {
  display: flex;
  flex-wrap: wrap;
  gap: 0.25rem 1rem;
  margin: 0;
  padding: 0;
  list-style: none;
  font-size: 0.85rem;
}

.legend li { display: flex; align-items: center; gap: 0.4rem; margin: 0; }

@media (max-width: 640px) {
  .length { font-size: 0.68rem; }
  .ruler span:nth-child(even), .ruler span:last-child { display: none; }
}
