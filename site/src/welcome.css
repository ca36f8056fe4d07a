.welcome { width: min(35rem, 100vw - 1.5rem); max-width: none; text-align: center }
.welcome::backdrop { background: #090b1f99 }
.parade { display: grid; grid-template-columns: repeat(12, 1fr); margin-bottom: 0.8rem }
.parade :global(svg) { width: 100%; height: auto }
h2 { margin: 0; outline: none; color: var(--gold); font-size: clamp(1.6rem, 7vw, 2.3rem); line-height: 1.1 }
p { margin: 0.7rem 0 0; font-size: 1.02rem; text-wrap: balance }
p strong { color: var(--foreground) }

.company { display: flex; flex-wrap: wrap; justify-content: center; gap: 0.4rem 1.5rem; margin: 1rem 0 0; padding: 0; border: 0 }

.cargoes { display: grid; grid-template-columns: repeat(3, 1fr); gap: 0.6rem; margin: 1.2rem 0 1rem }

.cargoes button {
  display: grid;
  align-content: start;
  justify-items: center;
  gap: 0.2rem;
  padding: 0.9rem 0.4rem;
  border: 1px solid color-mix(in oklab, var(--good) 45%, transparent);
  border-radius: var(--radius);
  background: color-mix(in oklab, var(--good) 10%, transparent);
  text-align: center;
  white-space: normal;
}

.cargoes button:hover { background: color-mix(in oklab, var(--good) 24%, transparent) }
.sample { font-size: 2rem; line-height: 1 }
small { color: var(--muted-foreground) }

.fine-print, label { display: flex; flex-wrap: wrap; align-items: center; justify-content: center; gap: 0.6rem }
.fine-print + button { margin-top: 1rem }
.fine-print input { width: 4.5rem }
