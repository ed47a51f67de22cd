.bars { display: grid; grid-template-columns: repeat(12, minmax(0, 1fr)); container-type: inline-size; }

.column {
  display: flex;
  flex-direction: column;
  align-items: stretch;
  justify-content: center;
  gap: 0;
  height: 16rem;
  padding: 1.3rem 0;
  border-radius: 6px;
  transition: opacity var(--ease);
}

.column:hover { background: var(--muted); }
.faded { opacity: 0.35; }
.name { padding-block: 0.15rem; border-block: 1px solid var(--border); font-size: 0.78rem; text-align: center; }

.half { position: relative; flex-basis: 0; transition: flex-grow var(--ease); }
.expired { --bar: var(--expired); color: var(--expired-text); }
.overage { --bar: var(--overage); color: var(--overage); }

.bar, .part { position: absolute; transition: height var(--ease); }
.bar { inset-inline: 18%; background: color-mix(in srgb, var(--bar) 28%, transparent); }
.part { inset-inline: 0; background: var(--bar); }
.expired .bar, .expired .part { bottom: 0; }
.overage .bar, .overage .part { top: 0; }

.amount { position: absolute; left: 50%; translate: -50%; font-size: 0.72rem; font-weight: 650; white-space: nowrap; }
.amount small { color: inherit; font-size: inherit; font-weight: 400; }
.expired .amount { bottom: 100%; }
.overage .amount { top: 100%; }

@container (max-width: 54rem) {
  .column { padding-block: 1.9rem; }
  .amount { line-height: 1.2; text-align: center; }
  .amount small { display: block; font-size: 0.52rem; }
  .amount, .name { font-size: 0.66rem; }
}
