@import "stet/look";

@palette { color: #14586b; gray: warm }

:root {
  --font-heading: "Iowan Old Style", Charter, "Bitstream Charter", Georgia, "Noto Serif", serif;
  --radius: 0.5rem;
  --gutter: clamp(0.75rem, 2vw, 1.75rem);
  --paper: light-dark(#f6f4ef, #121211);
  --overage: light-dark(#c62f3b, #ff7d85);
  --expired: light-dark(#e9a820, #e3ab39);
  --expired-text: light-dark(#946000, #edbd5c);
  --saving: light-dark(#16744a, #62d29b);
  scroll-padding-top: 5rem;
}

body { background: var(--paper); }
h1, h2, h3, p { margin: 0; }

.review {
  display: grid;
  grid-template: "filters headline" auto "filters report" 1fr / 15rem minmax(0, 1fr);
  gap: 1.5rem 2rem;
  max-width: 96rem;
  margin-inline: auto;
  padding: 1.5rem var(--gutter) 4rem;
}

.headline { grid-area: headline; }
.report { grid-area: report; display: grid; grid-template-columns: minmax(0, 1fr); gap: 1.25rem; }

.eyebrow {
  color: var(--muted-foreground);
  font: 600 0.72rem var(--font-sans);
  letter-spacing: 0.07em;
  text-transform: uppercase;
}

@media (max-width: 62rem) {
  .review { grid-template: "headline" "filters" "report" / minmax(0, 1fr); }
}
