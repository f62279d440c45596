.who { display: grid; justify-items: start; line-height: 1.25; overflow-wrap: anywhere }
.who small { color: var(--muted-foreground) }

.track > * { grid-row: 1; border-radius: 7px }
.offered { min-height: 2.25rem; background: var(--secondary) }

.shift {
  margin: 3px 1px;
  padding-inline: 0.4rem;
  overflow: hidden;
  border: 1.5px dashed var(--ink);
  background: var(--tint);
  color: var(--ink);
  font-size: 0.85rem;
  font-weight: 600;
  line-height: 1.75rem;
  text-overflow: ellipsis;
  white-space: nowrap;
}
.shift.confirmed { border-style: solid; background: var(--ink); color: var(--background) }

.who button { font-weight: 600; text-align: start; white-space: normal }
