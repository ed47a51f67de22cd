.terms { width: min(52rem, 100vw - 1.5rem); max-width: none; }
h2 { font: 700 1.4rem var(--font-heading); }
h3 { margin-bottom: 0.2rem; font-size: 1rem; }
.pools { display: grid; grid-template-columns: repeat(auto-fit, minmax(10rem, 1fr)); gap: 0.5rem; }
article { padding: 0.75rem; border-radius: 0.6rem; background: var(--paper); font-size: 0.85rem; }
