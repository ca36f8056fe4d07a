label { display: flex; align-items: center; justify-content: space-between; gap: 0.4rem; white-space: nowrap }
select { flex: 1; min-width: 0 }
small { color: var(--muted-foreground) }
.runner { display: grid; grid-template-columns: 1fr auto; align-items: center; gap: 0.25rem }
.rivals { grid-column: 1 / -1; margin-block: -0.3rem 0; padding-left: 2em; color: var(--rival) }
.pips { display: flex; grid-column: 1 / -1; gap: 3px }
.pips i { flex: 1; height: 0.5rem; border-radius: 2px; background: var(--secondary); transition: background 0.4s }
.pips .won { background: var(--good) }
.pips .goal { outline: 1px solid var(--gold); outline-offset: 1px }

svg { width: 100%; max-width: 20rem }
text { fill: var(--muted-foreground); font-size: 11px }
.grid { stroke: var(--border) }
.share { fill: none; stroke: var(--good); stroke-width: 1.2; stroke-linecap: round; stroke-linejoin: round; opacity: 0.65 }
.share.backed { stroke-width: 3; opacity: 1 }
