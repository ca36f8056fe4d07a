.creature { stroke-linecap: round; stroke-linejoin: round }
.body { fill: var(--good) }
.limbs { fill: none; stroke: color-mix(in oklab, var(--good) 78%, var(--space)); stroke-width: 3.5 }
.marks { fill: none; stroke: var(--space); stroke-width: 2; opacity: 0.75 }
.white { fill: #fff; stroke: var(--space); stroke-width: 1.2 }
.pupil { fill: var(--space) }
.eye { transform-box: fill-box; transform-origin: center; animation: blink 7s infinite }

.rival-creature .body { fill: var(--ink); stroke: var(--rival); stroke-width: 2 }
.rival-creature .limbs { stroke: var(--rival) }
.band { stroke: var(--gold); stroke-width: 3; stroke-linecap: butt }
.monocle { fill: none; stroke: var(--gold); stroke-width: 1.8 }
.smirk { fill: none; stroke: var(--rival); stroke-width: 1.8 }

.portrait { flex: none; width: 2.4em; height: 2.4em }
.portrait .eye { animation: none }

@keyframes blink {
  0%, 96%, 100% { transform: none }
  98% { transform: scaleY(0.1) }
}
