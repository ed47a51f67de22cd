.move-bar {
  display: grid;
  grid-template-columns: repeat(5, minmax(0, 1fr));
  gap: 0.5rem;
  padding: 0.6rem;
  border-radius: 0.6rem;
  background: var(--paper);
  transition: background var(--ease);
}

.move-bar.ready { background: color-mix(in srgb, var(--primary) 14%, var(--card)); }
label { grid-row: span 2; align-content: center; gap: 0.15rem; margin: 0; font-size: 0.8rem; font-weight: 650; }

.destination {
  display: grid;
  align-content: center;
  justify-content: start;
  gap: 0;
  padding: 0.4rem 0.75rem;
  border: 1px solid var(--border);
  border-radius: var(--radius);
  background: var(--card);
  font-weight: 600;
  text-align: start;
}

.destination:enabled:hover { border-color: var(--primary-text); }
small { font-size: 0.8rem; font-weight: 500; }

@media (max-width: 48rem) {
  .move-bar { grid-template-columns: 1fr 1fr; }
  label { grid-area: auto / 1 / auto / -1; }
}
