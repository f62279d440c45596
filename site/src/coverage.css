.track { background: none }

.cell {
  display: flex;
  flex-wrap: wrap;
  place-content: center;
  align-items: center;
  gap: 3px;
  min-height: 2.25rem;
  padding: 4px 1px;
  border-radius: 6px;
  background: var(--tint);
}
.cell:not(:has(*)) { background: none }
.cell.short { background: var(--destructive-soft); box-shadow: inset 0 0 0 1.5px var(--destructive) }
.cell.below-minimum {
  background: repeating-linear-gradient(135deg, color-mix(in srgb, var(--destructive) 35%, transparent) 0 2px, var(--destructive-soft) 2px 7px);
  box-shadow: inset 0 0 0 2.5px var(--destructive);
}
.cell.over { opacity: 0.45 }

/* The three kinds differ in shape as well as in color. */
.place { display: inline-block; width: 13px; height: 13px; border: 1.5px solid; border-radius: 50%; color: var(--ink) }
.confirmed { background: currentColor }
.proposed { background: linear-gradient(90deg, currentColor 50%, transparent 50%) }
.missing { border-style: dashed; background: var(--background); color: var(--destructive) }
dt .place { margin-inline-end: 0.4rem; vertical-align: -1px }
