/* There's always room for two lines, so the buttons don't move as she types. */
.preview { min-height: 2lh; font-weight: 700 }

.agreed { align-items: center; min-height: var(--thumb) }
.agreed input { width: 1.5rem; height: 1.5rem; min-height: 0 }
