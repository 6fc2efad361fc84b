.help { width: min(48rem, 100vw - 1.5rem); max-width: none }
h3 { margin-block: 1rem 0.2rem; color: var(--gold); font-size: 1rem }
p { margin-bottom: 0.5rem }
