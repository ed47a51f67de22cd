.headline { display: flex; flex-wrap: wrap; align-items: end; justify-content: space-between; gap: 0.75rem 1.5rem; }
.eyebrow { flex-basis: 100%; }

h1 {
  flex: 1 1 28rem;
  max-width: 48rem;
  font-size: clamp(1.6rem, 2.9vw, 2.5rem);
  font-weight: 500;
  line-height: 1.18;
}

h1 em { font-style: normal; font-weight: 700; white-space: nowrap; }
.overage { color: var(--overage); }
.expired { color: var(--expired-text); }

.showing { display: flex; flex-wrap: wrap; align-items: center; gap: 0.5rem; margin-bottom: -0.6rem; }
.showing p { font-weight: 650; }
.play { margin-inline-start: auto; }

.figures {
  display: grid;
  grid-template-columns: repeat(auto-fit, minmax(8.5rem, 1fr));
  gap: 1rem 0;
  margin: 0;
}

/* There's room for a third row, so that the charts don't jump when a filter adds it. */
.figures > div { min-height: 4.4rem; padding-inline: 0.9rem 0; border-inline-start: 2px solid var(--border); }
dt, .rest { color: var(--muted-foreground); font-size: 0.8rem; }
dd { margin: 0; }
.value { font-size: 1.45rem; font-weight: 650; font-variant-numeric: tabular-nums; }

@media (max-width: 40rem) {
  .figures { grid-template-columns: repeat(3, 1fr); gap: 0.6rem 0; }
  .figures > div { min-height: 0; padding-inline-start: 0.5rem; }
  .value { font-size: 1.1rem; }
  dt, .rest { font-size: 0.72rem; }
}
