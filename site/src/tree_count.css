.trees { color: var(--muted-foreground); font-size: 0.8rem; font-weight: 400; white-space: nowrap; }
.none { color: var(--rot-text); font-weight: 600; }
