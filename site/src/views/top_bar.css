.top-bar {
  position: sticky;
  top: 0;
  z-index: 20;
  display: flex;
  flex-wrap: wrap;
  align-items: center;
  gap: 0.5rem 1.25rem;
  padding: 0.6rem var(--gutter);
  border-bottom: 1px solid var(--border);
  background: var(--card);
}

.product { display: flex; align-items: center; gap: 0.5rem; font-weight: 650; color: var(--primary-text); }
select { width: auto; max-width: 100%; }

@media print {
  .top-bar { display: none; }
}
