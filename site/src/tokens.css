.token {
  display: inline-grid;
  flex: none;
  place-items: center;
  width: 1.5em;
  height: 1.5em;
  border-radius: 50%;
  background: var(--good);
  color: var(--space);
}

.token :global(svg) { width: 1em; height: 1em; stroke-width: 2.3 }
.named { display: inline-flex; align-items: center; gap: 0.35em; white-space: nowrap; vertical-align: middle }

.disc { color: var(--space) }
.disc > circle { fill: var(--good); stroke: var(--space); stroke-width: 2 }
