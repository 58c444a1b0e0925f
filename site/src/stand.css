.stand {
  display: grid;
  grid-template-columns: 15rem minmax(0, 1fr);
  align-items: start;
  gap: 0.9rem;
}

.paste { width: 100%; margin-bottom: 0.5rem; }
.open { display: flex; flex-wrap: wrap; gap: 0.9rem; }
.portrait { --picture-height: 6.5rem; flex: 1 0 100%; }
.title { flex: 1 1 8rem; width: 0; max-width: 12rem; font-size: 1.1rem; font-weight: 600; }
.title:not(:hover, :focus) { border-color: var(--border); }
.count { display: flex; align-items: center; gap: 0.5rem; margin: 0 auto 0 0; }
.count input { width: 4.5rem; text-align: end; }
.each { margin: 0; color: var(--muted-foreground); font-size: 0.8rem; }
.left { flex: 1 1 17rem; min-width: 0; }

.right {
  display: grid;
  flex: 9 1 33rem;
  grid-template-columns: minmax(0, 1fr);
  align-content: start;
  gap: 0.9rem;
  min-width: 0;
}

ul { margin: 0 -0.5rem; padding: 0; list-style: none; }
li { margin: 0; }

li button {
  display: flex;
  align-items: center;
  justify-content: space-between;
  gap: 0.75rem;
  width: 100%;
  padding: 0.35rem 0.5rem;
  border-radius: var(--radius);
  text-align: start;
}

li button:hover { background: var(--muted); }
li button[aria-current=true] { background: color-mix(in oklab, var(--primary) 15%, transparent); }
li span { display: grid; line-height: 1.3; overflow-wrap: anywhere; }
li .worth { flex: none; text-align: end; }
li small { color: var(--muted-foreground); }

@media (max-width: 860px) {
  .stand { grid-template-columns: minmax(0, 1fr); }
  ul { display: flex; overflow-x: auto; }
  li { flex: none; max-width: 42%; }
  li button { flex-wrap: wrap; gap: 0 0.75rem; }
  li .worth { text-align: start; }
  .portrait { --picture-height: 4rem; }
}
