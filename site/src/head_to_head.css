.head-to-head { max-height: 80vh }
.head-to-head :global(td) { padding: 2px; border: 0 }
.head-to-head :global(th) { max-width: 6rem; padding-inline: 4px; overflow: hidden; text-align: center; text-overflow: ellipsis }
.head-to-head :global(th:first-child) { text-align: start }
.player { display: block; max-width: 9rem; padding-inline-end: 0.5rem; overflow: hidden; text-overflow: ellipsis; white-space: nowrap }

.score { position: relative; display: block; min-width: 3.5rem; padding: 0.55rem 0.75rem; border-radius: 6px; background: color-mix(in oklab, var(--primary) var(--heat), var(--card)); color: var(--foreground); font-variant-numeric: tabular-nums; text-align: center; text-decoration: none }
.score:hover { outline: 2px solid var(--primary); outline-offset: -1px }
.dot { display: inline-block; width: 0.55rem; height: 0.55rem; border: 1px solid #5c4a00; border-radius: 50%; background: var(--misheard) }
.score > .dot { position: absolute; inset-block-start: 4px; inset-inline-end: 4px }
