ol { margin: 0; padding: 0; list-style: none; }

.line {
  display: grid;
  grid-template: "name drawing value" / 7rem minmax(0, 1fr) 6rem;
  column-gap: 1rem;
  align-items: center;
  margin: 0;
}

.name { grid-area: name; justify-self: start; overflow-wrap: anywhere; text-align: start; }
.drawing { grid-area: drawing; }
.value { grid-area: value; text-align: end; font-weight: 600; }

@media (max-width: 640px) {
  .line { grid-template: "name value" "drawing drawing" / minmax(0, 1fr) auto; }
  li.line { padding-block: 0.4rem; }
}
