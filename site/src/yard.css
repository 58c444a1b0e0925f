ol { margin: 0; padding: 0; list-style: none; }

.line {
  display: grid;
  grid-template: "name drawing value" / 7rem minmax(0, 1fr) 6rem;
  column-gap: 1rem;
  align-items: center;
  margin: 0;
}

.name { grid-area: name; justify-self: start; overflow-wrap: anywhere; text-align: start; }
.drawing { position: relative; grid-area: drawing; }
li .drawing { padding-top: 0.5rem; }

li.line {
  margin-inline: -0.5rem;
  padding-inline: 0.5rem;
  border-radius: var(--radius);
  transition: background-color 0.4s;
}

.recut { background: color-mix(in oklab, var(--primary) 8%, transparent); }
.worth { display: grid; grid-area: value; justify-items: end; line-height: 1.3; }
.value { font-weight: 600; }

@media (max-width: 640px) {
  .line { grid-template: "name value" "drawing drawing" / minmax(0, 1fr) auto; }
  li.line { padding-block: 0.4rem; }
  .worth { display: flex; flex-direction: row-reverse; align-items: baseline; gap: 0.6rem; }
}
