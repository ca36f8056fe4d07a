.day-bar { display: flex; align-items: center; gap: 0.5rem; width: var(--counter-width); margin-left: auto }
.date { display: grid; flex: 1; line-height: 1.25; white-space: nowrap }
small { display: flex; align-items: center; color: var(--muted-foreground) }
i { width: 0.55rem; height: 0.55rem; margin-right: 0.2rem; border: 1px solid var(--gold); border-radius: 50%; background: var(--gold) }
i.spent { background: none; opacity: 0.5 }

@media (width < 48rem) {
  .day-bar {
    position: fixed;
    inset: auto 0 0;
    z-index: 5;
    width: auto;
    padding: 0.6rem 0.75rem;
    border-top: 1px solid var(--border);
    background: var(--card);
  }
}

/* The words need the room that the icons take. */
@media (width < 24rem) {
  button { padding-inline: 0.75rem }
  button :global(svg) { display: none }
}
