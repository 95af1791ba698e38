main {
  display: grid;
  grid-template-columns: minmax(0, 1fr);
  gap: 1.25rem;
  max-width: 70rem;
  margin-inline: auto;
  outline: none;
  padding: 0.75rem var(--margin) 8rem;
}

header {
  display: flex;
  flex-wrap: wrap;
  align-items: center;
  gap: 0.5rem;
}

h1 {
  margin-inline-end: auto;
  color: var(--cherry);
  font-size: 1.35rem;
}

.alert { border: 2px solid var(--cherry); background: white; color: var(--cherry); font-weight: 700 }

/* This has a strip of its own along the top, which the rest of the page scrolls under. */
.unsaved {
  position: sticky;
  top: 0;
  z-index: 5;
  padding: 0.5rem var(--margin);
  background: var(--cherry);
  color: white;
  font-size: 0.9rem;
  font-weight: 700;
  text-align: center;
}

.summary {
  display: grid;
  grid-template-columns: repeat(auto-fit, minmax(min(26rem, 100%), 1fr));
  gap: 1rem 2rem;
  overflow-wrap: anywhere;
}

.lots {
  display: grid;
  grid-template-columns: repeat(auto-fill, minmax(13rem, 1fr));
  gap: 0 0.65rem;
  margin: 0;
  padding: 0;
  list-style: none;
  outline: none;
}

.key { margin-top: -1.25rem; font-size: 0.9rem }

.no-lots {
  display: grid;
  justify-items: center;
  gap: 1rem;
  max-width: 32rem;
  margin: 12vh auto 0;
  text-align: center;
}

.no-lots h2 { font-size: 2rem }

/* A phone has room for just one lot, so they stand in a row that she swipes along. */
@media (max-width: 559px) {
  h1 { width: 100% }
  header button { flex: 1 0 auto; padding-inline: 0.5rem }

  .lots {
    grid-auto-flow: column;
    grid-auto-columns: 78%;
    grid-template-columns: none;
    margin-inline: calc(-1 * var(--margin));
    padding-inline: var(--margin);
    overflow-x: auto;
  }
}
