.pair { display: grid; grid-template-columns: repeat(2, minmax(0, 1fr)); gap: clamp(0.4rem, 1.5vw, 1.25rem); }

.invoice, .blank { padding: clamp(0.6rem, 1.5vw, 1.25rem); border: 1px solid var(--border); border-radius: 0.6rem; }
.invoice { background: var(--paper); }
.proposed { border-color: var(--primary-text); background: color-mix(in srgb, var(--primary) 5%, var(--card)); }

.blank {
  display: grid;
  place-content: center;
  justify-items: center;
  gap: 0.5rem;
  border-style: dashed;
  color: var(--muted-foreground);
  text-align: center;
}

.blank :global(.searches) { justify-content: center; }
.blank p { max-width: 18rem; }
header { display: flex; align-items: baseline; justify-content: space-between; gap: 0.5rem; margin-bottom: 0.5rem; }
h3:not(.eyebrow) { font: 700 1.3rem var(--font-heading); }
dl, dd { margin: 0; }
dt { flex: 1; color: inherit; font: inherit; }

.item { display: flex; align-items: center; gap: 0 0.75rem; padding-block: 0.35rem; font-variant-numeric: tabular-nums; }
.item + .item { border-top: 1px dotted var(--border); }
.item.sum { margin-top: 0.2rem; padding-bottom: 0; border-top: 2px solid; font-size: 1.15rem; font-weight: 700; }
.amount { min-width: 6.5rem; text-align: end; }
.change { line-height: 1; font-size: 0.82rem; font-weight: 600; }

.verdict {
  padding: 0.6rem;
  border-radius: 0.6rem;
  background: color-mix(in srgb, currentColor 10%, transparent);
  font: 700 1.45rem var(--font-heading);
  text-align: center;
}

.moves-heading { margin-bottom: -0.75rem; }
.moves { margin: 0; padding: 0; list-style: none; counter-reset: move; }
li { display: flex; align-items: center; gap: 0.6rem; margin: 0; padding-block: 0.2rem; border-bottom: 1px solid var(--border); }
li::before { counter-increment: move; content: counter(move) "."; color: var(--muted-foreground); }
li span { flex: 1; }

/* The bills stay side by side on a phone, so each item takes two rows. */
@media (max-width: 48rem) {
  header small { display: none; }
  .blank :global(button) { flex: 0 1 auto; height: auto; padding-block: 0.4rem; white-space: normal; }
  .item { display: grid; grid-template-columns: 1fr auto; gap: 0; }
  dt, .change { font-size: 0.75rem; }
  .amount { grid-column: 1 / -1; text-align: start; }
}
