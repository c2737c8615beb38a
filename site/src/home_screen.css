.open { --card-width: 21rem }
.open > li > .blurb { flex: 1; max-height: 4.5em; overflow: hidden; line-height: 1.5; overflow-wrap: anywhere }
.open > li > .stats { grid-template-columns: repeat(3, 1fr); margin-block: 0.5rem }
.open dd { font-size: 1.3rem; white-space: nowrap }
.open .badge { align-self: start }

.finished > li { flex-wrap: wrap; align-items: center }
.finished > li > div { min-width: 12rem }
.finished a { font-family: var(--font-heading); font-size: 1.15rem; font-weight: 700 }
.winners { display: inline-flex; align-items: center; gap: 0.4rem }
