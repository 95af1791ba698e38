.lot {
  position: relative;
  display: grid;
  grid-row: span 5;
  grid-template: subgrid / minmax(0, 1fr);
  margin-bottom: 0.65rem;
  overflow: hidden;
  border: 2px solid var(--ink);
  border-radius: var(--radius);
  background: white;
  overflow-wrap: anywhere;
}

header {
  display: grid;
  grid-template-columns: auto minmax(0, 1fr);
  align-content: start;
  align-items: baseline;
  column-gap: 0.5rem;
  padding: 0.6rem 0.8rem;
  border-bottom: 1px solid var(--rule);
}

.place, h2 {
  font: 700 1.4rem/1.2 var(--font-heading);
}

h2 { padding-inline-end: 1.6rem }

header button {
  position: absolute;
  inset: 0 0 auto auto;
  display: grid;
  place-content: center;
  width: var(--thumb);
  color: inherit;
  outline-color: currentColor;
  outline-offset: -5px;
}

.place { color: var(--cherry) }
.about { grid-column: 1 / -1; font-size: 0.9rem }

.sample {
  grid-column: 1 / -1;
  justify-self: start;
  margin-top: 0.3rem;
  padding-inline: 0.5rem;
  border: 2px solid;
  border-radius: var(--radius);
  font-size: 0.9rem;
  font-weight: 700;
}

.first { border-color: var(--leaf) }
.first header { background: var(--leaf); color: white }
.first :is(.place, h2) { color: inherit }

.ceiling {
  container-type: inline-size;
  padding: 0.6rem 0.8rem;
}

/* A price in pesos can run to millions, so a long one shrinks to stay on one line. */
.most b {
  display: block;
  font: 700 min(2.2rem, 165cqi / var(--characters)) / 2.5rem var(--font-heading);
}

.asking { margin-top: 0.5rem }
.asking, .capped, .sure, .terms { font-size: 0.9rem }
.capped { font-weight: 700 }
.asking strong { display: inline-block; color: var(--cherry) }
.first :is(.asking strong, .most b) { color: var(--leaf) }

.bargaining { display: flex; gap: 0.4rem; padding: 0 0.8rem 0.6rem }

.bargaining button {
  flex: 1;
  flex-direction: column;
  gap: 0;
  height: auto;
  padding: 0.1rem 0.3rem;
  font-size: 0.9rem;
  line-height: 1.15;
  overflow-wrap: normal;
  white-space: normal;
}

.first .show { border-color: var(--leaf); background: var(--leaf); color: white }
