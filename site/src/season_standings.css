.leaders { display: inline-flex; align-items: baseline; gap: 0.4rem; overflow-wrap: anywhere }
.leaders > :global(svg) { flex: none; translate: 0 0.12em }

.season-table { max-height: 80vh; margin-inline: 0; padding-inline: 0 }
.season-table :global(tr:has(.me)) { --row-background: var(--selected) }
.season-table :global(:is(th, td)) { min-width: 0; padding-inline: 0.4rem }
.tournament { text-align: end }
.tournament > a { display: inline-block; min-width: 1.5rem }
.player { display: block; width: max-content; max-width: min(16rem, 28vw); overflow-wrap: anywhere; white-space: normal }
.strategy { display: block }

/* The spaces lengthen the line, which would be hard to see through a single digit. */
.struck { position: relative; margin-inline-end: -0.25em }
.struck > s::before, .struck > s::after { content: "\a0" }

/* The player stays in view beside their place, while the rest scrolls. */
.season-table :global(:is(th, td):first-child) { width: 48px; min-width: 48px; max-width: 48px }
.season-table :global(:is(th, td):nth-child(2)) { position: sticky; inset-inline-start: 48px; z-index: 1; background: var(--row-background, var(--background)) }
.season-table :global(td:nth-child(2)) { box-shadow: inset -1px 0 var(--border) }
.season-table :global(th:is(:first-child, :nth-child(2))) { z-index: 3 }

.titles { columns: 18rem; padding-inline-start: 0; overflow-wrap: anywhere }
.titles > li { margin: 0; margin-inline-start: 2em; padding-block: 0.15rem; break-inside: avoid }
