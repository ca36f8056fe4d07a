.stage { grid-area: stage; width: 100%; max-width: max(30rem, 100dvh - 10.5rem); margin-inline: auto }
h2 { margin: 0; font-size: 1.5rem; font-style: italic; font-weight: 500; text-align: center; color: var(--muted-foreground) }
h2.has-money { color: var(--gold); font-weight: 700; text-shadow: 0 0 18px #ffc85c88 }
.ticker { display: flex; align-items: center; justify-content: center; gap: 0.75rem; min-height: 2.8rem; text-align: center }
.ticker p { margin: 0; color: var(--muted-foreground) }
.ticker input { flex: 1; min-width: 0; max-width: 18rem }
.when { width: 6rem }
