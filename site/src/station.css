.station { display: block; width: 100%; user-select: none }
.floor { fill: #0d1030; opacity: 0.8 }
.hull { fill: none; stroke: #232750; stroke-width: 26 }
.portholes { fill: none; stroke: #ffd98a; stroke-width: 4; stroke-dasharray: 3 13; opacity: 0.45 }

.strand { stroke: var(--good); stroke-linecap: round; opacity: 0.6; transition: stroke 0.6s, stroke-width 0.6s }
.glow { fill: var(--good); opacity: 0.5; filter: blur(22px) }
.rays { fill: none; stroke: var(--good); stroke-width: 13; stroke-dasharray: 0.4 1.6; animation: turn 40s linear infinite }

.dock { fill: #161a3c; stroke: #3a4078; stroke-width: 2 }
.faith { fill: var(--good); fill-opacity: 0.14; stroke: var(--good); stroke-width: 4.5 }
.plate { fill: var(--space); stroke: #3a4078; stroke-width: 1.5 }
.berth text, .mooring text { fill: var(--foreground); font-size: 16px; font-weight: 600; text-anchor: middle }
.mooring rect { stroke: var(--rival) }
.need.met { opacity: 0.3 }

[role=button] { outline: none; cursor: pointer }
.halo { fill: transparent; stroke: #fff; stroke-width: 3; opacity: 0; transition: opacity 0.15s }
:hover > .halo { opacity: 0.35 }
[aria-pressed=true] > .halo { opacity: 1 }
:focus-visible > .halo { stroke-dasharray: 7 5; opacity: 1 }

.handover { pointer-events: none }
.flight { opacity: 0; animation: fly 0.62s ease-in-out; filter: drop-shadow(0 0 8px #fff) }

.ripple {
  fill: none;
  stroke: var(--good);
  stroke-width: 4;
  opacity: 0;
  transform-box: fill-box;
  transform-origin: center;
  animation: ripple 0.62s ease-out;
}

@keyframes fly { from { opacity: 1 } to { opacity: 1; translate: 0 0 } }
@keyframes ripple { from { opacity: 0.9 } to { scale: 1.4 } }
@keyframes turn { to { rotate: 360deg } }
