.priorities {
  display: grid;
  grid-template-columns: repeat(auto-fill, minmax(9.5rem, 1fr));
  gap: 0.5rem 1.2rem;
}

.stepper {
  display: grid;
  grid-template-columns: auto 1fr auto;
  align-items: center;
  text-align: center;
}

.name { grid-column: 1 / -1; font-weight: 700 }

button { width: var(--thumb); padding: 0; font-size: 1.25rem }

.beans { display: flex; justify-content: center; gap: 2px }

/* A bean is an oval, and a full one has a crease down its middle. */
i {
  width: 12px;
  height: 17px;
  border: 1.5px solid var(--ink);
  border-radius: 50%;
  rotate: 18deg;
}

i.full {
  background: linear-gradient(90deg, var(--ink) 43%, white 43% 57%, var(--ink) 57%);
}

/* On a tablet, the weights stay under her thumbs while she watches the lots change places. */
@media screen and (min-width: 760px) and (min-height: 600px) {
  .priorities {
    position: fixed;
    inset: auto 0 0;
    z-index: 2;
    grid-template-columns: repeat(5, minmax(0, 12rem));
    justify-content: center;
    column-gap: 2.4vw;
    padding: 0.5rem var(--margin);
    border-top: 2px solid var(--ink);
    background: white;
  }

  @media (max-width: 1099px) {
    .stepper { grid-template-columns: 1fr 1fr; gap: 0.25rem }
    .beans { grid-area: 2 / 1 / auto / -1 }
    button { width: auto }
  }

  @media (min-width: 1100px) {
    .name { grid-area: 1 / 2 }
    .beans { grid-area: 2 / 2 }
    button { grid-row: 1 / 3 }
  }
}
