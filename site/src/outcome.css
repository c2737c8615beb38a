.worst-feud { display: flex; align-items: center; gap: 0.75rem; max-width: none; padding: 0.85rem 1.1rem; border-radius: var(--radius); background: var(--misheard-soft) }
.worst-feud > :global(svg) { flex: none; font-size: 1.2rem }
.my-matches { max-height: 32rem; padding-inline-end: 0.5rem; overflow-y: auto }
.my-matches > li { align-items: center }

.pattern { display: grid; gap: 0.25rem }
.pattern svg { width: 100%; height: 1.25rem; border-radius: 4px; background: var(--secondary); fill: var(--misheard) }
