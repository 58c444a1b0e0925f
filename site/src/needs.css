section.panel.needs { flex: 2 1 17.5rem; outline: none; }

.lengths { display: grid; grid-template-columns: repeat(auto-fill, minmax(14rem, 1fr)); gap: 0 2rem; }

.need, .picked { display: flex; flex-wrap: wrap; align-items: center; gap: 0.1rem 0.6rem; }
section h3, .picked h3 { margin: 0; font-size: 0.95rem; line-height: 1.9rem; }
p { margin: 0; font-size: 0.85rem; }
.rise { color: var(--primary-text); font-size: 1.15rem; }
.first { color: var(--muted-foreground); }

.more { display: flex; flex-wrap: wrap; gap: 0.25rem; }

.more button {
  height: auto;
  min-height: 1.6rem;
  padding: 0 0.35rem;
  font-size: 0.75rem;
  font-weight: 400;
}

.length {
  align-content: start;
  min-height: 6.4rem;
  padding-block: 0.45rem;
  border-top: 1px solid var(--border);
}

.length h3 { flex: 1 0 auto; }
.length :is(p, .more) { width: 100%; }
.length .more { margin-top: 0.15rem; }

.picked {
  flex: 1 0 100%;
  min-height: 2.6rem;
  padding: 0.25rem 1.1rem;
  border-radius: 12px;
  background: color-mix(in oklab, var(--grade) 20%, var(--paper));
}

.picked .first { color: inherit; }
