.tape { display: grid; grid-template-columns: repeat(10, minmax(0, 1fr)); row-gap: 0.4rem; font-size: 1rem }
.round { display: grid; cursor: pointer; transition: opacity 150ms }
.round.to-come { opacity: 0.12 }
.count { height: 1.1rem; font-size: 0.7rem; text-align: center; color: var(--muted-foreground) }
.current .count { font-weight: 700; color: var(--primary-text) }

.moves { position: relative; display: grid; justify-items: center; gap: 0.15rem; padding-block: 0.25rem }
.feud .moves, .band { background: var(--accent) }
.misunderstanding .moves, .band.misunderstanding { background: var(--misheard-soft) }
.opens .moves { border-start-start-radius: 8px; border-end-start-radius: 8px }
.ends .moves { border-start-end-radius: 8px; border-end-end-radius: 8px }
.moves::after { content: ""; position: absolute; inset: -1px; z-index: 1; border: 2px solid transparent; border-radius: 8px }
.round:hover .moves::after { border-color: var(--input) }
.round.current .moves::after { border-color: var(--primary) }

.cell, .sample { position: relative; display: grid; place-items: center; width: 1.55em; height: 1.55em; border-radius: 50% }
.misheard { border: 1.5px dashed var(--foreground) }
.cause { border: 1.5px solid #3d3100; background: var(--misheard); box-shadow: 0 0 0 3px var(--misheard) }
.moves, .cause, .band { print-color-adjust: exact }

.ribbon { display: block; width: min(34vw, 30rem); height: 1rem; border-radius: 3px; background: color-mix(in oklab, var(--share) 35%, var(--card)); fill: var(--grab); shape-rendering: crispEdges }

.sample { width: 1rem; height: 1rem }
.sample.cause { margin-inline: 2px; box-shadow: 0 0 0 2px var(--misheard) }
.band { width: 1.6rem; height: 1rem; border-radius: 4px }

@media (min-width: 40rem) { .tape { grid-template-columns: repeat(20, minmax(0, 1fr)) } }
@media (min-width: 64rem) { .tape { grid-template-columns: repeat(25, minmax(0, 1fr)); font-size: 1.1rem } }

/* A high-contrast theme takes backgrounds away, so a feud is boxed, in a double line if it's a
   misunderstanding. It would also draw every round's transparent border. */
@media (forced-colors: active) {
  .moves { padding-block: 0.6rem }
  .feud .moves::before { content: ""; position: absolute; inset: 0; border-block: var(--feud-line); border-radius: inherit }
  .opens .moves::before { border-inline-start: var(--feud-line) }
  .ends .moves::before { border-inline-end: var(--feud-line) }
  .band { border: var(--feud-line) }
  .feud, .band { --feud-line: 2px solid }
  .misunderstanding { --feud-line: 5px double }

  .moves::after { inset-block: 6px; border-style: none }
  .round:is(.current, :hover) .moves::after { border: 2px solid Highlight }
  .cause { border-color: Highlight; background: Highlight; color: HighlightText }
}
