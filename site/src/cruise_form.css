:global(dialog.cruise) { width: 58rem; max-width: calc(100vw - 1rem); }

.sides { display: flex; flex-wrap: wrap; gap: 0.75rem 1.5rem; margin: 0; }
.sides > section { flex: 1 1 22rem; min-width: 0; }
h3 { margin: 0 0 0.35rem; font-size: 0.95rem; }
p { margin: 0; }

textarea {
  width: 100%;
  height: 13rem;
  font-family: ui-monospace, monospace;
  font-size: 0.8rem;
  white-space: pre;
  tab-size: 9;
  field-sizing: fixed;
}

.form p { margin-top: 0.35rem; font-size: 0.82rem; }
.form :global(.listing) { font-size: 0.82rem; }
.form :global(.listing :is(th, td)) { height: 1.7rem; font-size: inherit; }

.findings { display: grid; gap: 0.5rem; margin-top: 0.75rem; overflow-wrap: anywhere; }
.faults { display: block; }
.faults ul { margin: 0.25rem 0; padding-inline-start: 1.2rem; }
.faults li { margin: 0; }
footer { flex-wrap: wrap; }

@media (max-width: 480px) {
  .form :global(.listing) { font-size: 0.75rem; }
  .form :global(.listing :is(th, td)) { padding-inline: 0.2rem; }
  .form :global(.listing :is(th, th *)) { white-space: normal; }
}
