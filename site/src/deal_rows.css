.deal {
  display: flex;
  align-items: center;
  justify-content: start;
  gap: 0.6rem;
  width: 100%;
  padding: 0.45rem 0.55rem;
  border-radius: var(--radius);
  background: var(--muted);
  text-align: start;
  white-space: normal;
}

button.deal:hover { background: var(--accent) }
button.deal:focus-visible { outline-offset: -2px }
.details, .pair { display: grid; gap: 0.1rem }
.terms, .sweeteners { display: flex; flex-wrap: wrap; align-items: center; gap: 0.2rem 0.35rem }
.terms strong { display: flex }
.sweeteners { margin-top: 0.2rem }
small { color: var(--muted-foreground) }
small.cramped { color: var(--gold) }
