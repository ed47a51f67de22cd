.name { font-weight: 600; }
small { display: block; color: var(--muted-foreground); font-size: 0.75rem; font-weight: 400; }
.expired { color: var(--expired-text); }
.charge { color: var(--overage); font-weight: 600; }
.nothing { color: var(--muted-foreground); font-weight: 400; }

/* The drawing is flipped, so that its bars grow upward. */
svg { display: block; width: 7.5rem; height: 1.75rem; scale: 1 -1; }
.plan { fill: color-mix(in srgb, var(--foreground) 12%, transparent); }
.within { fill: var(--primary-text); }
.beyond { fill: var(--overage); }
