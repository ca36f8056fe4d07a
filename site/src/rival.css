.moves { margin: 0; color: var(--muted-foreground) }
ol.moves { display: grid; gap: 0.2rem; padding-left: 1.2rem }
.moves ::marker { color: var(--rival) }
