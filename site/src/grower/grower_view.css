main {
  display: grid;
  grid-template: 1fr auto / minmax(0, 1fr);
  gap: 0.5rem;
  min-height: 100dvh;
  padding: min(var(--margin), 2.5vh) var(--margin);
  outline: none;
}

/* The type goes by the window's height as well as its width, so that the longest slip fits. */
article {
  display: flex;
  flex-direction: column;
  justify-content: center;
  align-items: center;
  font-size: clamp(1.05rem, min(3vw, 3.2vh, 1.3vw + 1.25vh), 1.7rem);
  overflow-wrap: anywhere;
  text-align: center;
}

/* The picture only takes the room that the words leave. */
img { flex: 1 0 0.5em; height: 0; min-height: 0; max-height: 100px; object-fit: contain }

h1 { font-size: 1.8em; font-weight: 700; line-height: 1.15 }

dl {
  display: block;
  width: min(44em, 100%);
  margin-block: 0.8em;
  padding-block: 0.8em;
  border-block: 3px solid var(--ink);
}

dt, dd { margin: 0; color: inherit; font-size: inherit }

.amount {
  color: var(--leaf);
  font: 700 clamp(2.4rem, min(8vw, 12vh), 6.5rem)/1.1 var(--font-heading);
}

.undecided { font: 700 2em var(--font-heading) }

/* The line takes its room from the picture, so a slip that fits without it still fits. */
.earlier { margin-top: 0.3em; font-size: 0.85em }
article:has(.earlier) img { max-height: calc(100px - 1.45em) }

dl:has(+ .deal) { margin-block: 0.4em 0; padding-block: 0.4em; border-bottom: 0 }

.deal {
  display: flex;
  flex-wrap: wrap;
  justify-content: center;
  gap: 0.4em 2em;
  margin-block: 0 0.4em;
  padding-block: 0 0.4em;
  border-top: 0;
}

.deal dd { font: 700 1.4em var(--font-heading) }

footer { display: flex; flex-wrap: wrap; justify-content: space-between; gap: 0.6rem }

footer p {
  flex: 1 12em;
  align-self: center;
  color: var(--cherry);
  font-size: 0.9rem;
  font-weight: 700;
}

.languages { display: flex; flex-wrap: wrap; gap: 0.4rem }
[aria-pressed="true"] { background: var(--ink); color: white }

@media (max-width: 559px) {
  article { font-size: 1.15rem }
  footer { flex-direction: column }
  footer p { flex: none }
  .languages button { flex: 1 40% }
}
