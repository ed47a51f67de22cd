.filters {
  grid-area: filters;
  position: sticky;
  top: 4.5rem;
  align-self: start;
  display: grid;
  gap: 1.1rem;
  max-height: calc(100dvh - 5rem);
  padding: 3px;
  overflow-y: auto;
}

fieldset { display: grid; gap: 2px; min-width: 0; margin: 0; padding: 0; border: 0; }
legend { display: flex; justify-content: space-between; width: 100%; margin-bottom: 0.3rem; padding: 0 0.5rem; }
legend span { font-weight: 400; letter-spacing: 0; text-transform: none; }
.hint { padding-inline: 0.5rem; font-size: 0.78rem; }

button { border-radius: 6px; font-size: 0.85rem; }
button:hover { background: color-mix(in srgb, var(--primary) 9%, transparent); }
button[aria-pressed="true"] { background: var(--card); box-shadow: inset 0 0 0 2px var(--primary-text); }

.choice {
  display: grid;
  grid-template-columns: 1fr 4rem;
  align-items: center;
  gap: 0 0.4rem;
  padding: 0.35rem 0.5rem;
  line-height: 1.2;
  text-align: start;
}

.name { font-weight: 600; white-space: nowrap; }
.name small { color: var(--muted-foreground); font-size: 0.72rem; font-weight: 400; }
.used, .charge { min-height: 1.2em; font-size: 0.75rem; text-align: end; font-variant-numeric: tabular-nums; }
.charge { color: var(--overage); font-weight: 600; }
.track { height: 5px; border-radius: 3px; background: color-mix(in srgb, var(--foreground) 9%, transparent); }
.track span { display: block; height: 100%; border-radius: inherit; background: var(--primary-text); transition: width var(--ease); }

.calendar { grid-template-columns: repeat(4, 1fr); }
.month { display: block; padding: 0.4rem 0; text-align: center; }
.month.charged { background: color-mix(in srgb, var(--overage) 8%, transparent); color: var(--overage); font-weight: 650; }

/* On a narrow screen, each group is a row that scrolls sideways. */
@media (max-width: 62rem) {
  .filters { position: static; max-height: none; gap: 0.6rem; }
  fieldset { display: flex; flex-flow: row nowrap; gap: 4px; overflow-x: auto; }
  .choice { flex: 0 0 13.5rem; background: var(--card); }
  .month { flex: 1 0 3rem; }
}

@media print {
  .filters { display: none; }
}
