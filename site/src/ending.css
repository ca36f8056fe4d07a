.ending { display: grid; justify-items: center; gap: 0.9rem; margin-block: auto; padding: 0.5rem; outline: none; text-align: center }
.ending h2 { color: var(--gold); font-size: 2rem; line-height: 1.1 }
p { margin: 0 }
small { color: var(--muted-foreground) }
.heap { display: flex; flex-wrap: wrap-reverse; justify-content: center; gap: 2px; max-width: 16rem; font-size: 1.35rem }
.winner { font-size: 3rem }
.rank { display: grid; width: 100%; padding-block: 0.9rem; border-block: 1px solid var(--border) }
.rank strong { font: 700 1.7rem var(--font-heading) }
