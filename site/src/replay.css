.controls { display: flex; align-items: center; gap: 0.25rem }
.controls > .primary { min-width: 5.5rem }
.controls input { flex: 1; min-width: 0; margin-inline-start: 0.5rem }

.turns li { align-items: center }
.turns small { overflow: visible; white-space: normal }
.turns .points { flex: none; text-align: end }
mark { padding-inline: 0.3em; border-radius: 4px; background: var(--misheard-soft); color: var(--foreground) }
.own-table :global(svg) { max-height: 17rem }

.feuds { display: grid; gap: 0.4rem; max-height: 26rem; margin: 0; padding: 0; overflow-y: auto; list-style: none }
.feuds:empty { display: none }
.feuds li { margin: 0 }
.feuds button { display: grid; justify-content: start; gap: 0.1rem; width: 100%; padding: 0.5rem 0.75rem; border-radius: 8px; background: var(--secondary); text-align: start; white-space: normal }
.feuds button.misunderstanding { background: var(--misheard-soft) }
.feuds button:hover b { text-decoration: underline }

.tallies :global(tbody tr:last-child) { font-weight: 700 }
.tallies :global(table) { width: 100%; table-layout: fixed }
.tallies :global(:is(th, td)) { min-width: 0; padding-inline: 0.25rem; white-space: normal; overflow-wrap: anywhere }
.tallies :global(th:first-child) { width: 38% }
