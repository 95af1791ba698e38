.priorities {
  display: grid;
  grid-template-columns: repeat(auto-fill, minmax(11.5rem, 1fr));
  gap: 0.4rem 0.65rem;
}

h2 { grid-column: 1 / -1; font-size: 1.5rem }

.stepper {
  display: grid;
  grid-template: "less name more" "less beans more" / auto 1fr auto;
  border: 2px solid var(--ink);
  border-radius: var(--radius);
  background: white;
  text-align: center;
}

.name { grid-area: name; align-self: end; font-weight: 700 }
.beans { display: flex; grid-area: beans; justify-content: center; gap: 4px }

.stepper button {
  grid-area: more;
  min-width: var(--thumb);
  height: 52px;
  padding: 0;
  border: 0;
  background: var(--parchment);
  font-size: 1.25rem;
}

.stepper button:first-of-type { grid-area: less }

/* A bean is an oval, and a full one has a crease down its middle. */
i {
  width: 12px;
  height: 17px;
  border: 1.5px solid var(--ink);
  border-radius: 50%;
  rotate: 18deg;
}

i.full {
  background: linear-gradient(90deg, var(--ink) 43%, white 43% 57%, var(--ink) 57%);
}

/* On a tablet, the weights stay under her thumbs while she watches the lots change places. */
@media screen and (min-width: 700px) and (min-height: 600px) {
  .priorities {
    position: fixed;
    inset: auto 0 0;
    z-index: 5;
    grid-template-columns: repeat(5, minmax(0, 13rem));
    justify-content: center;
    padding: 0.25rem var(--margin) 0.5rem;
    border-top: 2px solid var(--ink);
    background: var(--background);
  }

  h2 { margin-bottom: -0.25rem; font-size: 1rem }

  @media (max-width: 1099px) {
    .stepper { grid-template: "name name" "beans beans" "less more" / 1fr 1fr; gap: 3px }
  }
}
