.equation {
  display: flex;
  justify-content: center;
  gap: 0.5rem 1.25rem;
  padding: 0.75rem;
  border-radius: 0.6rem;
  background: var(--paper);
  font-size: clamp(1.1rem, 2vw, 1.5rem);
}

.term { display: flex; gap: inherit; }
.sign { width: 0.6em; color: var(--muted-foreground); }
strong { font-variant-numeric: tabular-nums; }
small { display: block; color: var(--muted-foreground); font-size: 0.8rem; }
.download { justify-self: start; }

@media (max-width: 40rem) {
  .equation { display: grid; grid-template-columns: 1fr 1fr; gap: 0.5rem; }
}

@media print {
  .download { display: none; }
}
