.diagram { display: block; width: 100%; margin-inline: auto; overflow: visible }

.arrow, .line { color: var(--muted-foreground) }
.heard-share { color: var(--share) }
.heard-grab { color: var(--grab) }
.arrow path { fill: none; stroke: currentColor; stroke-width: 2 }
.arrow.heard-grab path { stroke-dasharray: 5 3 }
.arrow polygon { fill: currentColor }

.state.share { color: var(--share); --fill: var(--share-soft) }
.state.grab { color: var(--grab); --fill: var(--grab-soft) }
.state circle { fill: var(--fill); stroke: currentColor; stroke-width: 2; transition: fill 120ms }
.state .start-ring { stroke-width: 1 }
.state text { text-anchor: middle; fill: var(--foreground); font-size: 11px }
.state .name { font-size: 20px; font-weight: 700 }
.state .nickname { font-size: 12px }
.state .long { font-size: 9.5px; letter-spacing: -0.2px }
.state.current circle { fill: currentColor }
.state.current .start-ring { stroke: var(--card) }
.state.current text { fill: var(--card) }

/* A high-contrast theme leaves the arrows their colors, so the key has to keep them too. */
.line { width: 1.2rem; border-top: 2px solid; forced-color-adjust: none }
.line.heard-grab { border-top-style: dashed }
.start { width: 1rem; height: 1rem; border: 3px double; border-radius: 50% }
