@import "stet/look";

@palette { color: #2f6b46; gray: warm }

:root {
  --radius: 8px;
  --font-size: 15px;
  --font-heading: "Iowan Old Style", "Palatino Linotype", Charter, Georgia, serif;
  --paper: light-dark(#f4f0e6, #15140f);
  --forest: #1d3a2a;
  --tint: 1;
  --waste: #9b968b;
  --rot: light-dark(#4d2c17, #120a04);
  --rot-text: light-dark(#7a3a12, #e6a878);
  --crook-text: light-dark(#a52a4a, #f59ab2);
}

/* Light text needs the grades' colors behind it to be weaker. */
@media screen and (prefers-color-scheme: dark) { :root { --tint: 0.72; } }

html, body { background: var(--paper); }
body { font-variant-numeric: tabular-nums; }

/* Each grade has one color, in its grids and on the stems. */
.grade-0 { --grade: #e0962b; }
.grade-1 { --grade: #3a9f86; }
.grade-2 { --grade: #5f8fd0; }
.grade-3 { --grade: #a674c9; }
.grade-4 { --grade: #8fa832; }
.grade-5 { --grade: #d9695f; }
.grade-none { --grade: var(--waste); }

.swatch {
  display: inline-block;
  flex: none;
  width: 0.8em;
  height: 0.8em;
  border-radius: 50%;
  background: var(--grade);
  print-color-adjust: exact;
}

.bar {
  display: flex;
  flex-wrap: wrap;
  align-items: center;
  gap: 0 2rem;
  min-height: 3.25rem;
  padding-inline: max(1.25rem, 50% - 46rem);
  background: var(--forest);
  color: #f4f0e6;
}

/* Where there's room, the tabs and Undo stay in reach. */
@media screen and (min-width: 761px) and (min-height: 500px) {
  .bar { position: sticky; top: 0; z-index: 10; }
  html { scroll-padding-top: 4rem; }
}

.bar h1 { display: flex; align-items: center; gap: 0.5rem; margin: 0; font-size: 1.3rem; }
.bar h1 svg { color: #e9b15c; }
.bar [role=tablist] { align-self: stretch; gap: 1.5rem; margin: 0; border: 0; box-shadow: none; }
.bar [role=tab] { height: auto; border: 0; color: #c5d3c6; box-shadow: none; }
.bar [role=tab]:is(:hover, [aria-selected=true]) { color: #fff; }
.bar [role=tab][aria-selected=true] { box-shadow: inset 0 -3px #e9b15c; }
.tools { display: flex; gap: 0.15rem; margin-inline-start: auto; }
.tools > button { color: inherit; }
.tools > button:is(:hover, [aria-expanded=true]) { background: #ffffff1f; }
.bar :focus-visible { outline-color: #e9b15c; }

main {
  display: grid;
  grid-template-columns: minmax(0, 1fr);
  gap: 0.9rem;
  max-width: 94.5rem;
  margin-inline: auto;
  padding: 0.9rem 1.25rem 3rem;
}

.screen {
  display: grid;
  grid-template-columns: minmax(0, 1fr);
  gap: 0.7rem;
  margin: 0;
  padding: 0;
}

.panel {
  min-width: 0;
  padding: 0.9rem 1.1rem;
  border: 1px solid var(--border);
  border-radius: 12px;
  background: var(--card);
}

.panel > header {
  display: flex;
  flex-wrap: wrap;
  align-items: center;
  justify-content: space-between;
  gap: 0.5rem 1rem;
  margin-bottom: 0.5rem;
}

.panel > header > hgroup { flex: 1 1 12rem; }
.panel :is(h2, h3) { margin: 0; font-size: 1.1rem; }
hgroup p { margin: 0; color: var(--muted-foreground); font-size: 0.82rem; }

@media (max-width: 760px) {
  .bar { gap: 0; padding-inline: 0.75rem; }
  .bar h1 { min-height: 3rem; font-size: 1.15rem; }
  .bar [role=tablist] { order: 1; width: 100%; height: 2.4rem; }
  .tools { gap: 0; }
  .tools > button { width: 2.3rem; min-width: 0; padding: 0; }
  main { padding-inline: 0.6rem; }
  .panel { padding-inline: 0.7rem; }
}

/* The price grid and the grid of logs, which line up cell for cell. */
.matrix { --row-background: var(--card); margin: 0; padding: 0; font-size: 0.9rem; }
/* A column grows to fit its longest figure, so that none is ever cut short. */
.matrix table { width: 100%; table-layout: auto !important; }
.matrix :is(th, td) { max-width: none; height: 2rem; padding: 0 0.35rem; white-space: nowrap; }
.matrix :is(th, td):not(:first-child) { text-align: end; }
.matrix :is(th, td):first-child { color: var(--muted-foreground); }
/* The lengths share the spare room evenly, in place of the widths that the table sets. */
.matrix :is(col, th):not(:first-child) { width: calc(82% / var(--lengths)) !important; }
.matrix thead th { background: var(--card); font-weight: 600; }

.prices td:not(:first-child) {
  border-inline-end: 1px solid var(--border);
  background-image: linear-gradient(color-mix(in oklab, var(--grade) 9%, transparent) 0 0);
  cursor: cell;
}

.prices td input { height: 1.9rem; min-height: 0; margin: 0; padding: 0; }

.field { display: grid; gap: 0.35rem; }
.field small { color: var(--muted-foreground); }
footer .apart { margin-inline-end: auto; }

/* A stem's logs, and the crew's card. */
.listing { --row-background: var(--card); margin: 0; padding: 0; font-size: 0.9rem; }
.listing table { width: 100%; min-width: 0 !important; table-layout: auto !important; }
.listing :is(col, th) { width: auto !important; }
.listing :is(th, td) { max-width: none; height: 2.1rem; padding: 0 0.35rem; white-space: nowrap; }
.listing thead th { background: var(--card); }
.listing .doubt { display: block; padding-bottom: 0.2rem; font-size: 0.9em; }
.handling, .balance { margin: 0.75rem 0 0; font-size: 0.9rem; }

@media screen and (max-width: 480px) {
  .matrix { font-size: 0.78rem; }
  .matrix table { min-width: 0 !important; }
  .matrix :is(col, th):first-child { width: auto !important; }
  .matrix :is(th, td) { padding-inline: 0.2rem; }

  /* The volume and the price give way, so that each log's value stays in sight. */
  .cuts .listing { font-size: 0.8rem; }
  .cuts .listing :is(col, th, td):is(:nth-child(4), :nth-child(5)) { display: none; }
}

@media print {
  html, body { background: none; }
  .bar, main:has(.guide) .summary { display: none; }
  main, .screen { display: block; padding: 0; }
}
