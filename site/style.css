@import "stet/look";

@palette { color: #14586b; gray: warm }

:root {
  --font-heading: "Iowan Old Style", Charter, "Bitstream Charter", Georgia, "Noto Serif", serif;
  --radius: 0.5rem;
  --gutter: clamp(0.75rem, 2vw, 1.75rem);
  --paper: light-dark(#f6f4ef, #121211);
  --overage: light-dark(#c62f3b, #ff7d85);
  --expired: light-dark(#e9a820, #e3ab39);
  --expired-text: light-dark(#946000, #edbd5c);
  --saving: light-dark(#16744a, #62d29b);
  --ease: 350ms ease;
  scroll-padding-top: 5rem;
}

@media (prefers-reduced-motion: reduce) {
  :root { --ease: 0s; }
}

body { background: var(--paper); }
h1, h2, h3, p { margin: 0; }

.review {
  display: grid;
  grid-template: "filters headline" auto "filters report" 1fr / 15rem minmax(0, 1fr);
  gap: 1.5rem 2rem;
  max-width: 96rem;
  margin-inline: auto;
  padding: 1.5rem var(--gutter) 4rem;
}

.headline { grid-area: headline; }
.report { grid-area: report; display: grid; grid-template-columns: minmax(0, 1fr); gap: 1.25rem; }

.eyebrow {
  color: var(--muted-foreground);
  font: 600 0.72rem var(--font-sans);
  letter-spacing: 0.07em;
  text-transform: uppercase;
}

.panel {
  display: grid;
  grid-template-columns: minmax(0, 1fr);
  align-content: start;
  gap: 0.85rem;
  padding: 1.15rem clamp(0.75rem, 1.6vw, 1.4rem);
  border: 1px solid var(--border);
  border-radius: 0.75rem;
  outline: none;
  background: var(--card);
}

.panel h2 { font: 700 1.4rem var(--font-heading); }

#charges { --gap: 0.4rem; margin-top: 0.6rem; }
.outcomes { font-weight: 650; }

/* A month is a number to the table, but it's shown by name. */
:is(#charges, #order) :is(th, td):first-child { text-align: start; }
#charges th:first-child button { flex-direction: row; }

.hint { margin-top: 0.15rem; color: var(--muted-foreground); font-size: 0.85rem; }
.saving { color: var(--saving); }
.loss { color: var(--overage); }

.pool-office { --pool: light-dark(#3d72b8, #6fa0e2); }
.pool-field { --pool: light-dark(#2b8a78, #4fb8a3); }
.pool-global { --pool: light-dark(#7d5fb8, #a98ee0); }
.pool-devices { --pool: light-dark(#62707f, #97a5b4); }

.pool-name, .key { display: inline-flex; align-items: baseline; gap: 0.4em; white-space: nowrap; }
.pool-name::before { content: ""; width: 0.6em; height: 0.6em; border-radius: 50%; background: var(--pool); }

.keys { display: flex; flex-wrap: wrap; gap: 0.2rem 1.1rem; color: var(--muted-foreground); font-size: 0.78rem; }
.key::before { content: ""; align-self: center; width: 0.9em; height: 0.9em; border-radius: 2px; background: var(--swatch); }
.key.fresh { --swatch: #3d72b8; }
.key.rolled { --swatch: #3d72b852; }
.key.expired { --swatch: var(--expired); }
.key.overage { --swatch: var(--overage); }
.key.spared { --swatch: color-mix(in srgb, var(--saving) 22%, transparent); }
.key.others { --swatch: color-mix(in srgb, var(--expired) 28%, transparent); }
.key.drawn::before { height: 2px; background: var(--foreground); }

@media (max-width: 62rem) {
  :root { scroll-padding-top: 7.5rem; }
  .review { grid-template: "headline" "filters" "report" / minmax(0, 1fr); row-gap: 1rem; }
}

@media (max-width: 40rem) {
  :is(#charges, #order) :is(th, td) { padding-inline: 0.2rem; font-size: 0.75rem; }
  #order td { white-space: normal; }
  #charges .badge { margin: 0; font-size: inherit; }
  #charges th svg { display: none; }
}

@media print {
  body { background: none; print-color-adjust: exact; }
  .review { display: block; }
  .panel { break-inside: avoid; }
  #order { break-inside: auto; }
  #lines, .headline .searches, .play { display: none; }
}
