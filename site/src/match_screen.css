.scoreboard { display: grid; grid-template-columns: minmax(0, 1fr) auto minmax(0, 1fr); gap: clamp(0.75rem, 4vw, 3rem); align-items: center }
.scoreboard h1 { font-size: clamp(1.6rem, 5vw, 3.2rem); white-space: nowrap }
.corner { overflow-wrap: anywhere }
.corner h2 { font-size: clamp(1.05rem, 3vw, 1.7rem) }
.corner:first-child { text-align: end }
.scoreboard :is(h1, h2, p) { margin: 0 }
