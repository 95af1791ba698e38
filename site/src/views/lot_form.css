/* This stands level with its field, and not with the field's label. */
#stock-hint { align-self: end; font-size: 0.9rem }

.emptied-yield { color: var(--cherry); font-size: 0.9rem; font-weight: 700 }
