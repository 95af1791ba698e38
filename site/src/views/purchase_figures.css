.purchase { display: block; margin: 0; padding: 0.4rem 0.8rem; border-top: 1px solid var(--rule) }

/* A long figure takes a line of its own. */
div { display: flex; flex-wrap: wrap; column-gap: 0.4rem }

dt, dd { margin: 0; color: inherit; font-size: 0.9rem }
dd { margin-inline-start: auto; font-weight: 700; text-align: end }
