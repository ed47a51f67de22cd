.top-bar {
  position: sticky;
  top: 0;
  z-index: 20;
  display: flex;
  flex-wrap: wrap;
  align-items: center;
  gap: 0.5rem 1.25rem;
  padding: 0.6rem var(--gutter);
  border-bottom: 1px solid var(--border);
  background: var(--card);
}

.product { display: flex; align-items: center; gap: 0.5rem; font-weight: 650; color: var(--primary-text); }
select { width: auto; max-width: 100%; }

.comparison { display: flex; flex: 1; align-items: center; justify-content: end; gap: 0.9rem; white-space: nowrap; }
.tools { display: flex; margin-inline-start: auto; }

.unreadable-save { display: flex; flex: 1; align-items: center; gap: 0.5rem; margin: 0; padding-block: 0.1rem; padding-inline-end: 0.2rem; }
.unreadable-save p { flex: 1; font-size: 0.85rem; line-height: 1.2; }

@media (max-width: 78rem) {
  .top-bar:has(.comparison, .unreadable-save) .product span { display: none; }
}

@media (max-width: 62rem) {
  .top-bar { gap: 0.4rem 0.5rem; }
  .product span { display: none; }
  select { flex: 1 1 0; min-width: 0; text-overflow: ellipsis; }
  .comparison, .unreadable-save { order: 1; flex-basis: 100%; justify-content: space-between; }
}

@media print {
  .top-bar { display: none; }
}
