.open { --card-width: 21rem }
.open > li > .blurb { flex: 1; max-height: 4.5em; overflow: hidden; line-height: 1.5; overflow-wrap: anywhere }
.open > li > .stats { grid-template-columns: repeat(3, 1fr); margin-block: 0.5rem }
.open dd { font-size: 1.3rem; white-space: nowrap }
.open .badge { align-self: start }
