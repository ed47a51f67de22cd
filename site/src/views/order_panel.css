.row { align-items: center; }
.count { flex: 1 0 auto; font-weight: 650; }
.arrange { display: flex; align-items: center; gap: 0.5rem; margin: 0; white-space: nowrap; }
.arrange select { width: auto; }
.batch td { background: color-mix(in srgb, var(--foreground) 8%, var(--card)); }
.batch h3 { padding-inline: 0.4rem; font: 650 0.9rem var(--font-sans); }
.name { font-weight: 600; }
small { display: block; color: var(--muted-foreground); font-size: 0.75rem; font-weight: 400; }
.same { color: var(--muted-foreground); }
b, .same span { white-space: nowrap; }

.changed {
  display: inline-flex;
  flex-wrap: wrap;
  gap: 0 0.3em;
  margin-inline: -0.4em;
  padding: 0.15em 0.4em;
  border-radius: var(--radius);
  background: color-mix(in srgb, var(--primary-text) 12%, transparent);
}

@media (max-width: 40rem) {
  .count { flex-basis: 100%; }
  .row button { margin: 0; }
  .changed { flex-direction: column; margin-inline: 0; padding-inline: 0.3em; }
}

@media screen {
  .other-page { display: none; }
}

@media print {
  button, .arrange, .paging { display: none; }
  .batch { break-after: avoid; }
}
