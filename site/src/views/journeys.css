h2 { font-size: 1.5rem }
p { margin-bottom: 0.5rem }

section :global(:is(th, td, th button)) { color: var(--ink); font-size: 1rem }
section :global(th button) { min-height: var(--thumb) }
section :global(td:nth-child(-n + 2)) { white-space: normal }
