.watch { width: 68rem; max-width: calc(100vw - 1rem) }
select { max-width: 14rem }
button.link { display: inline-flex; align-items: center; gap: 0.4rem; padding-inline-start: 0.2rem; vertical-align: middle; text-decoration: none }

/* A phone has no room for the ribbon of moves. */
@media (max-width: 48rem) {
  .scores :global(:is(th, td):nth-child(2)) { display: none }
  .scores :global(:is(th, td)) { min-width: 0; padding-inline: 0.35rem }
}
