header { display: flex; align-items: baseline; justify-content: space-between }
.fortune { color: var(--gold); font: 700 2rem / 1 var(--font-heading); font-variant-numeric: lining-nums }
.ledger { display: grid; gap: 0.2rem; margin: 0; padding: 0 }
.ledger li { display: flex; align-items: center; justify-content: space-between }
.ledger .oddments { flex-wrap: wrap; justify-content: start; gap: 0.2rem 0.6rem; font-size: 0.8rem }
.ledger .oddments small { margin-inline-start: auto }
small { color: var(--muted-foreground); text-align: center }

.caution { color: var(--gold) }

/* Nothing else says which good is set aside, so it has to stay readable. */
select:disabled { color: var(--muted-foreground); opacity: 1 }

svg { width: 100%; max-width: 17rem; margin-inline: auto; --skin: #e2596f }
.head { fill: var(--skin) }
.arm { fill: none; stroke: var(--skin); stroke-width: 9; stroke-linecap: round }
.hand > circle { fill: var(--card); stroke: var(--skin); stroke-width: 5 }
.smile { fill: none; stroke: var(--space); stroke-width: 2.5; stroke-linecap: round }
.held { animation: grab 0.35s ease-out }

.locker {
  display: grid;
  grid-template-columns: repeat(7, 1fr);
  place-items: center;
  gap: 0.2rem;
  padding: 0.3rem;
  border: 1px solid var(--border);
  border-radius: 6px;
  background: var(--space);
}

.locker span { display: flex }
.locker i { width: 1.5em; height: 1.5em; border-radius: 50%; background: var(--muted) }
.room { margin: 0; text-align: center }
.lease { display: flex; justify-content: center; gap: 0.4rem }

@keyframes grab { from { scale: 0.2 } 70% { scale: 1.25 } }
