@import "stet/look";

@palette { color: #1f6470; gray: warm }

:root {
  --radius: 8px;
  --font-heading: "Iowan Old Style", "Palatino Linotype", Palatino, Georgia, "Liberation Serif", serif;

  --paper: light-dark(#f4efe4, #191715);
  --sheet: light-dark(#fffdf8, #24211e);
  --felt: #1b3134;
  --ink: light-dark(#2e241a, #efe7d8);
  --alarm: light-dark(#b3301a, #ff9480);
  --alarm-wash: light-dark(#fbe4dc, #40211b);
  --bone: #ead9b5;
  --bone-edge: #4a3822;
  --glue: #e8960c;
  --glue-text: light-dark(#875200, #f5bd5e);
}

html, body { background: var(--paper); }
h2, h3 { font-family: var(--font-heading); }

.page { max-width: 96rem; margin: 0 auto; padding: 0 clamp(0.6rem, 2vw, 1.5rem) 3rem; }

.masthead {
  display: flex;
  flex-wrap: wrap;
  align-items: center;
  justify-content: space-between;
  gap: 0.5rem 1rem;
  padding: 1rem 0;
}

.masthead hgroup { display: flex; flex-wrap: wrap; align-items: baseline; gap: 0 1rem; }
.masthead h1 { margin: 0; font-size: 1.7rem; }
.masthead hgroup p { margin: 0; color: var(--muted-foreground); overflow-wrap: anywhere; }

.workbench { display: grid; grid-template-columns: minmax(0, 1fr); align-items: start; gap: 1rem; }
.desk { --gap: 1rem; }
.review { --gap: 0.5rem; outline: none; }
.hint { color: var(--muted-foreground); font-size: 0.85rem; }

/* A long name wraps, since its letter is at the end. */
[role=option] { white-space: normal; overflow-wrap: anywhere; }

@media screen and (min-width: 56rem) {
  .workbench { grid-template: auto 1fr / 25rem minmax(0, 1fr); row-gap: 0.5rem; }
  .outline { grid-area: 1 / 1 / 3; }
}

/* Every picture of the bone shares these. */

.shard > path, .glue-line, .diagram .arrow {
  stroke-linecap: round;
  stroke-linejoin: round;
  vector-effect: non-scaling-stroke;
}

.shard > path { fill: var(--bone); stroke: var(--bone-edge); stroke-width: 1.25; }
.inked circle { fill: #fffdf8; }
.inked text { fill: #2e241a; font-size: 11.5px; font-weight: 700; text-anchor: middle; user-select: none; }
.glue-line { fill: none; stroke: var(--glue); stroke-width: 3.5; }

.diagram { display: block; width: 100%; overflow: visible; }
.diagram .added { --bone: #a9d0d1; }
.diagram .arrow { fill: none; stroke: var(--ink); stroke-width: 2.25; }
.diagram .shut-out path { fill: var(--alarm-wash); stroke: var(--alarm); stroke-dasharray: 4 3; }

.thumbnail { flex: none; width: 2.4rem; height: 1.6rem; }
.thumbnail > path { stroke-width: 0.8; }

.mat {
  margin: 0;
  border-radius: var(--radius);
  background: radial-gradient(ellipse at 50% 35%, #ffffff1c, transparent 70%) var(--felt);
  color: #f1ebdd;
}

.mat > svg { display: block; width: 100%; filter: drop-shadow(0 5px 4px #0007); }
.mat figcaption button { flex: none; background: #f1ebdd; color: #213a3d; }

.mat figcaption {
  display: flex;
  flex-wrap: wrap;
  align-items: center;
  gap: 0.5rem 1rem;
  margin: 0;
  padding: 0.6rem 1rem;
  border-top: 1px solid #ffffff1f;
  color: inherit;
  font-size: 0.9rem;
}

.mat .caption { flex: 1 1 16rem; overflow-wrap: anywhere; }

@media (max-width: 36rem) {
  .mat .inked > * { scale: 1.7; }
}

/* On paper, the page is just the manual. */
@media print {
  html, body { background: none; }
  .page { padding: 0; }
  .page :is(.outline, .answer, .mat, [role=tablist], button:not(.link)) { display: none; }
}
