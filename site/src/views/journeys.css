h2 { font-size: 1.5rem }
p { margin-bottom: 0.5rem }

section :global(:is(th, td, th button)) { color: var(--ink); font-size: 1rem }
section :global(th button) { border: 0 }
