section.panel.needs { display: flex; flex: 2 1 17rem; flex-direction: column; outline: none; }

.need { display: flex; flex-wrap: wrap; align-items: center; align-content: start; gap: 0.1rem 0.6rem; min-height: 5.6rem; padding-block: 0.45rem; border-top: 1px solid var(--border); }
.needs h3 { flex: 1 0 auto; font-size: 0.95rem; line-height: 1.9rem; }
.needs p { width: 100%; margin: 0; font-size: 0.85rem; }
.needs > p { padding-bottom: 0.5rem; }
.rise { color: var(--primary-text); font-size: 1.15rem; }
.first { color: var(--muted-foreground); }

.more { display: flex; flex-wrap: wrap; gap: 0.3rem; width: 100%; margin-top: 0.15rem; }
.more button { height: auto; min-height: 1.55rem; padding: 0 0.5rem; font-size: 0.78rem; font-weight: 400; }

.needs .picked { box-sizing: border-box; min-height: 0; margin-top: auto; padding: 0.45rem 0.65rem; border: 0; border-radius: var(--radius); background: var(--paper); }
