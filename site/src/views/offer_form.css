/* There's always room for every line, so the buttons don't move as she types. */
.preview { min-height: 2lh; font-weight: 700 }
.with-total { min-height: 3lh }

.agreed { align-items: center; min-height: var(--thumb) }

/* The whole label takes her thumb, so the box can be a small square, unlike any field. */
.agreed input { width: 1.5rem; min-width: 0; height: 1.5rem; min-height: 0; border-radius: 3px }
