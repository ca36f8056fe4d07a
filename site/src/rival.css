.rival { border-color: color-mix(in oklab, var(--rival) 45%, transparent) }
header { display: flex; align-items: center; gap: 0.5rem }
dl { display: grid; grid-template-columns: auto 1fr; align-items: start; gap: 0.3rem 0.75rem; margin: 0 }
dt, small { color: var(--muted-foreground) }
dd { display: flex; flex-wrap: wrap; gap: 0.2rem 0.6rem; margin: 0 }
.worth { color: var(--rival); font-weight: 700 }
h3 { margin: 0.2rem 0 0; font-size: 1rem }

.moves { margin: 0; color: var(--muted-foreground) }
ol.moves { display: grid; gap: 0.2rem; padding-left: 1.2rem }
.moves ::marker { color: var(--rival) }
