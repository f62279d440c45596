.columns { --column-width: 24rem; --gap: 2.5rem }
.stack { --gap: 0.75rem }
.columns > :only-child { max-width: 44rem }
.own { display: grid; gap: 2rem }

.ticket {
  display: grid;
  grid-template-columns: 1fr 1fr;
  padding: 0;
  border-radius: var(--radius);
  background: var(--tint);
  color: var(--ink);

  /* These are the notches at each end. */
  mask:
    radial-gradient(circle at left, transparent 9px, black 10px) left / 51% no-repeat,
    radial-gradient(circle at right, transparent 9px, black 10px) right / 51% no-repeat;
}
.ticket p { display: grid; align-content: center; margin: 0; padding: 1rem 1.25rem; overflow-wrap: anywhere }
.ticket p + p { border-inline-start: 2px dashed var(--background) }
.ticket strong { font: 700 1.35rem var(--font-heading) }
.ticket small { color: inherit }
