.lanes { container-type: inline-size; }

.lane {
  display: grid;
  grid-template-columns: 11.5rem minmax(0, 1fr);
  gap: 0.5rem;
  padding-block: 0.3rem;
}

.lane + .lane { border-top: 1px solid var(--border); }
.about { align-self: center; font-size: 0.8rem; line-height: 1.45; }
h3 { font: 650 1rem var(--font-sans); }
.terms { color: var(--muted-foreground); font-size: 0.75rem; }
.total { font-weight: 600; }
.overage { color: var(--overage); }
.expired { color: var(--expired-text); }
.total.nothing { color: var(--muted-foreground); font-weight: 400; }

.cells { display: flex; gap: 2px; }

.cell {
  position: relative;
  display: block;
  flex: 1 1 0;
  min-width: 0;
  min-height: 0;
  height: 6.1rem;
  padding: 1.15rem 0 0.15rem;
  border-radius: 4px;
  overflow: hidden;
  transition: flex-grow var(--ease), opacity var(--ease);
}

.cell:hover { box-shadow: inset 0 0 0 1px var(--muted-foreground); }
.cell.open { flex-grow: 14; }
.cell.folded svg { opacity: 0.35; }
.cell.folded .note { display: none; }
.unused polygon { opacity: 0.3; }
.cell.dry { background: color-mix(in srgb, var(--overage) 9%, transparent); }
.cell.spared { background: color-mix(in srgb, var(--saving) 16%, transparent); }
.months .cell { height: 1.6rem; padding: 0; font-size: 0.78rem; text-align: center; }

svg { display: block; width: 100%; height: 100%; }
polyline { fill: none; stroke: var(--foreground); stroke-width: 1.75; }
line, polyline { vector-effect: non-scaling-stroke; }
polygon.fresh { fill: var(--pool); }
polygon.rolled { fill: color-mix(in srgb, var(--pool) 32%, transparent); }
polygon.overage { fill: var(--overage); }
line.zero { stroke: var(--muted-foreground); stroke-width: 0.75; }
line.dry-day { stroke: var(--overage); stroke-dasharray: 2 2; }

/* The line is on the drawing's edge, so only half of its width shows. */
line.expired { stroke: var(--expired); stroke-width: 18; }

.note { position: absolute; top: 0; right: 2px; font-size: 0.72rem; font-weight: 650; white-space: nowrap; }
.note.supply { right: auto; left: 4px; color: var(--muted-foreground); font-weight: 400; }
.tick { position: absolute; bottom: 0.2rem; padding-left: 4px; border-left: 1px solid; font-weight: 650; white-space: nowrap; }

/* Where it's narrow, a pool's name goes above its lane, so that the whole year still fits. */
@container (max-width: 48rem) {
  .lane { grid-template-columns: minmax(0, 1fr); gap: 0.2rem; }
  .about { display: flex; flex-wrap: wrap; align-items: baseline; gap: 0 0.6rem; }
  .terms { flex: 1 0 60%; }
  .cells { gap: 1px; }
  .cell { padding-top: 1.6rem; }
  .cell.open { flex-grow: 36; }
  .note { font-size: 0.65rem; line-height: 1.1; text-align: end; white-space: normal; }
  .note.supply { max-width: 55%; text-align: start; }
  .months .cell { font-size: 0.68rem; }
  .months .folded { color: transparent; }
}
