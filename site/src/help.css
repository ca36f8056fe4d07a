.help { width: min(42rem, 100vw - 1.5rem); max-width: none }
h2 { margin: 0; outline: none; color: var(--gold); font-size: 1.7rem }
h3 { margin: 0.9rem 0 0; font-size: 1.1rem }
p, ul { margin: 0.3rem 0 0; color: var(--muted-foreground) }
ul { padding-left: 1.1rem }
button { margin-top: 1rem }
