.name { display: flex; align-items: center; gap: 0.5em; margin-block: -0.3em }
strong { padding-left: 2.9em; color: var(--gold) }
.rivals { color: var(--rival); font-weight: 600 }
