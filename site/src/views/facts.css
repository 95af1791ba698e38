.fact {
  display: grid;
  grid-template-columns: auto minmax(0, 1fr);
  align-content: center;
  gap: 3px 0.5rem;
  width: 100%;
  min-height: var(--thumb);
  padding: 0.3rem 0.8rem;
  border-top: 1px solid var(--rule);
  border-radius: 0;
  outline-offset: -3px;
  line-height: 1.3;
  text-align: start;
}

.deciding { background: var(--straw) }

b { text-align: end }

.bar { grid-column: 1 / -1; height: 7px }
.bar:not(.hatched) { background: var(--parchment) }
.bar i { display: block; height: 100%; background: var(--ink) }
