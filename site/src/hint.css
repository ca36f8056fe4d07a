.hint { display: grid; gap: 0.15rem; padding: 0.6rem 0.75rem; border: 1px solid #e2596f66; border-radius: var(--radius); background: #e2596f1c }
small { color: var(--muted-foreground) }
.source { color: #ff9aa9 }
.row { --gap: 0.4rem; margin-top: 0.3rem }
.ask { flex: none }
