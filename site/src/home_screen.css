.open { --card-width: 21rem }
.open > li > .blurb { display: -webkit-box; -webkit-box-orient: vertical; -webkit-line-clamp: 3; overflow: hidden; overflow-wrap: anywhere }
.open > li > .stats { grid-template-columns: repeat(3, 1fr); margin-block: auto 0.5rem; padding-top: 0.5rem }
.open .muted, .seasons a { overflow-wrap: anywhere }
.open dd { font-size: 1.3rem; white-space: nowrap }
.open :global(.badge) { align-self: start }

:is(.finished, .seasons) > li { flex-wrap: wrap; align-items: center }
:is(.finished, .seasons) > li > div { min-width: 12rem }
:is(.finished, .seasons) a { font-family: var(--font-heading); font-size: 1.15rem; font-weight: 700 }
.winners { display: inline-flex; align-items: center; gap: 0.4rem }
