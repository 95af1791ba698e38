main {
  display: grid;
  grid-template: 1fr auto / minmax(0, 1fr);
  gap: 1rem;
  min-height: 100dvh;
  padding: var(--margin);
  outline: none;
}

article {
  display: grid;
  place-content: center;
  justify-items: center;
  font-size: clamp(1.15rem, 3vw, 1.7rem);
  overflow-wrap: anywhere;
  text-align: center;
}

h1 { font-size: 2em; font-weight: 700; line-height: 1.2 }

dl {
  display: block;
  width: min(46rem, 90vw);
  margin-block: 1em;
  padding-block: 1em;
  border-block: 3px solid var(--ink);
}

dt, dd { margin: 0; color: inherit; font-size: inherit }

.amount { color: var(--leaf); font: 700 clamp(2.4rem, 10vw, 6.5rem)/1.1 var(--font-heading) }
.undecided { font: 700 2em var(--font-heading) }

/* The line takes its room from the picture, so a slip that fits without it still fits. */
.earlier { margin-top: 0.3em; font-size: 0.85em }
article:has(.earlier) img { width: auto; height: calc(100px - 1.45em) }

dl:has(+ .deal) { margin-block: 0.6em 0; padding-block: 0.6em; border-bottom: 0 }

.deal {
  display: flex;
  flex-wrap: wrap;
  justify-content: center;
  gap: 0.4em 2em;
  margin-block: 0 0.6em;
  padding-block: 0 0.6em;
  border-top: 0;
}

.deal dd { font: 700 1.4em var(--font-heading) }

footer { display: flex; flex-wrap: wrap; justify-content: space-between; gap: 0.6rem }
footer p { flex: 1 12em; align-self: center; color: var(--cherry); font-size: 0.9rem; font-weight: 700 }

.languages { display: flex; flex-wrap: wrap; gap: 0.4rem }
[aria-pressed="true"] { background: var(--ink); color: white }

@media (max-width: 559px) {
  footer { flex-direction: column }
  footer p { flex: none }
  .languages button { flex: 1 40% }
}
