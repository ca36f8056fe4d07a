.page { --counter-width: 23.5rem; max-width: 106rem; margin-inline: auto; padding: 0 1rem 2rem }
header { display: flex; flex-wrap: wrap; align-items: center; gap: 0 1rem; min-height: 4rem; padding-block: 0.5rem }
h1 { margin: 0; color: var(--gold); font-size: 1.55rem }
nav { display: flex; flex: 1; align-items: center; gap: 0.25rem; white-space: nowrap }
nav span { margin-right: 0.5rem }

main {
  display: grid;
  grid-template:
    "you stage counter"
    "roster roster roster" / 17rem minmax(0, 1fr) var(--counter-width);
  align-items: start;
  gap: 1rem;
}

.counter { grid-area: counter; height: max(36rem, 100dvh - 5rem); overflow-y: auto }
.counter:has(#counter-top:focus-visible) { border-color: var(--gold) }
#counter-top { scroll-margin-bottom: 8rem }
.roster :global(tr:not(:hover)) { --row-background: var(--card) }
.roster :global(th) { background: var(--card) }
/* A good's name wraps, so that its column is in view without scrolling. */
.roster :global(th:nth-child(3) *) { line-height: 1.1; text-align: end; white-space: normal }
.roster :global(:is(th, td):is(:nth-child(2), :nth-child(3))) { padding-inline: 0.5rem }
.roster { grid-area: roster; width: 100%; max-width: 60rem; margin: 1rem auto 0 }
.you { display: grid; grid-area: you; grid-template-columns: repeat(auto-fit, minmax(16rem, 1fr)); gap: 0.75rem }

/* The rival's panel makes the left column the tallest, so it runs on beside the roster. */
@media (width >= 80rem) {
  main.has-rival { grid-template-areas: "you stage counter" "you roster roster"; grid-template-rows: auto 1fr }
}

@media (width < 72rem) {
  main { grid-template: "stage counter" "you counter" 1fr "roster roster" / minmax(0, 1fr) var(--counter-width) }
}

@media (width < 48rem) {
  .page { padding: 0 0.6rem 5rem }
  .page :global(.toasts) { --toasts-inset: auto 0.6rem 4.5rem auto }
  header { flex-direction: column }
  .counter { height: auto }
  main { grid-template: "stage" "counter" "you" "roster" / minmax(0, 1fr) }
}
