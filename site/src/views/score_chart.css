figure {
  display: grid;
  grid-template-columns: fit-content(28%) minmax(3rem, 1fr) auto auto;
  align-content: start;
  gap: 0.7rem 0.6rem;
  margin: 0;
}

.score-line {
  display: grid;
  grid-column: 1 / -1;
  grid-template-columns: subgrid;
  align-items: center;
  row-gap: 0;
}

.farm { line-height: 1.15 }
.score { font-size: 1.2rem; text-align: end }
.ends, figcaption { color: var(--ink); font-size: 0.9rem }

.track {
  position: relative;
  height: 26px;
  border-inline: 2px solid var(--rule);
  background: linear-gradient(var(--rule) 0 0) center / 100% 2px no-repeat;
}

.range { position: absolute; inset-block: 5px; border-radius: 3px }

.dot {
  position: absolute;
  width: 10px;
  height: 100%;
  border-radius: 5px;
  background: currentColor;
  box-shadow: 0 0 0 2px white;
  translate: -50%;
}

.score-line:first-child:not(.out) { color: var(--leaf); font-weight: 700 }
.ends { font-weight: 400 }

/* A second line spills into the gaps, so that no row grows and pushes the ceilings down. */
.remarks { display: grid; margin-block: -0.3rem; line-height: 1.05 }
.mark { color: var(--cherry); font-size: 0.9rem; font-weight: 700 }

figcaption { display: flex; grid-column: 2; justify-content: space-between; gap: 0.4rem }
.limit { white-space: nowrap }
figcaption i { display: inline-block; width: 1.4rem; height: 0.7rem }

button { width: 100%; margin-top: 0.4rem }

@media (max-width: 559px) {
  figure { grid-template-columns: minmax(0, 1fr) auto auto }
  .track { grid-area: 2 / 1 / auto / -1 }
  figcaption { grid-column: 1 / -1 }
}
