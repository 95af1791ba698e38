main {
  display: grid;
  grid-template-columns: minmax(0, 1fr);
  gap: 1.25rem;
  max-width: 90rem;
  margin-inline: auto;
  outline: none;
  padding: 0.75rem var(--margin) 8rem;
}

header {
  display: flex;
  flex-wrap: wrap;
  align-items: center;
  gap: 0.5rem;
}

h1 {
  margin-inline-end: auto;
  color: var(--cherry);
  font-size: 1.35rem;
}

.summary {
  display: grid;
  grid-template-columns: repeat(auto-fit, minmax(min(26rem, 100%), 1fr));
  gap: 1rem 2rem;
  overflow-wrap: anywhere;
}

/* The cards share these rows, so that each figure lines up with its neighbors. */
.lots {
  display: grid;
  grid-auto-flow: column;
  grid-auto-columns: minmax(14.5rem, 22rem);
  grid-template-rows: repeat(4, auto);
  column-gap: 0.65rem;
  margin: 0 calc(-1 * var(--margin));
  padding: 0 var(--margin) 0.5rem;
  overflow-x: auto;
  list-style: none;
  outline: none;
}

.no-lots {
  display: grid;
  justify-items: center;
  gap: 1rem;
  max-width: 32rem;
  margin: 18vh auto 0;
  text-align: center;
}

.no-lots h2 { font-size: 2rem }
