.help { width: min(42rem, 100vw - 1.5rem); max-width: none }
h2 { font-size: 1.6rem; outline: none }
h3 { font-size: 1.15rem }
ol, ul { display: grid; gap: 0.4rem; margin-block: 0.75rem 1rem; padding-left: 1.25rem }
li { margin: 0 }
p { color: var(--pencil) }
details { margin-block: 1rem }
