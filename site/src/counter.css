.desks { flex: none; flex-wrap: wrap; justify-content: space-between; gap: 0 }
.desks :global([role=tab]) { gap: 0.3rem; padding-inline: 0.3rem }
.desks small { color: var(--muted-foreground); font-weight: 400 }
.desk { display: flex; flex-direction: column; gap: 0.5rem; min-height: 9rem; margin: 0; padding: 0 }
.purpose { margin: 0; color: var(--muted-foreground) }
.notice { margin: 0; padding: 1.5rem 1rem; border: 1px dashed var(--border); border-radius: var(--radius); text-align: center }
ul { display: grid; gap: 0.35rem; margin: 0; padding: 0; overflow-y: auto; list-style: none; scrollbar-width: thin }

@media (width < 48rem) {
  ul { max-height: 20rem }
}

/* Each count goes under its title, so that the four tabs still share a row. */
@media (width < 24rem) {
  .desks :global([role=tab]) { flex-direction: column; gap: 0; padding-block: 0.3rem }
}
