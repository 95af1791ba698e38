/* This stands level with its field, and not with the field's label. */
#stock-hint { align-self: end; font-size: 0.9rem }
