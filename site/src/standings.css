.podium { display: grid; grid-template-columns: repeat(auto-fit, minmax(min(14rem, 100%), 1fr)); gap: 1rem; padding: 0; list-style: none }
.podium > li { display: flex; flex-direction: column; gap: 0.5rem; margin: 0 }
.podium > li > *, .podium p { margin: 0 }
.podium h3 { margin: 0; font-size: 1.6rem }
.podium .score { margin-top: auto }
.score b { font-size: 1.25rem }
.place { display: flex; align-items: center; gap: 0.4rem; font-weight: 700; color: var(--muted-foreground) }
.winner { border-color: var(--primary); background: var(--selected) }
.winner .place { color: var(--primary-text) }

.standings :global(tr:has(.me)) { --row-background: var(--selected) }
.player { overflow-wrap: anywhere }
.strategy { display: block }
.bar { position: relative; display: inline-block; width: min(18vw, 16rem); height: 0.55rem }
.bar::after { content: ""; position: absolute; inset-block: -0.35rem; left: 50%; border-left: 1px solid var(--muted-foreground) }
.bar > span { position: absolute; inset-block: 0; min-width: 2px }
.bar > .above { left: 50%; border-radius: 0 1rem 1rem 0; background: var(--primary) }
.bar > .below { right: 50%; border-radius: 1rem 0 0 1rem; background: var(--muted-foreground) }
@media (forced-colors: active) { .bar > :is(.above, .below) { background: CanvasText } }
.points { display: inline-block; min-width: 4.5em }

/* A phone has room for the place, the player, the points and one more. That's the season points if
   there are any, and otherwise how often they shared. */
@media (max-width: 48rem) {
  .bar, .about-bars { display: none }
  .standings:not(.in-season) :global(:is(th, td):is(:nth-child(4), :nth-child(n + 6))) { display: none }
  .standings.in-season :global(:is(th, td):nth-child(n + 5)) { display: none }
  .points { min-width: 0 }
  .standings :global(:is(th, td)) { min-width: 0; padding-inline: 0.35rem; white-space: normal }
}
