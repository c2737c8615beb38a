.payoffs { width: 100%; border-collapse: separate; border-spacing: 4px; table-layout: fixed }
.payoffs :is(th, td) { padding: 0.4rem 0.2rem; border: 0; text-align: center; vertical-align: middle; color: var(--foreground); font-weight: 400 }
.payoffs tbody th { text-align: start }
.payoffs tbody td { padding-block: 0.6rem; border-radius: 8px }
.payoffs small { display: block }
.you-share { background: var(--share-soft) }
.you-grab { background: var(--grab-soft) }

.facts { display: grid; gap: 0.35rem; margin: 0 }
.facts > div { display: flex; justify-content: space-between; gap: 1rem }
.facts dt { font-size: inherit; color: var(--muted-foreground) }
.facts dd { margin: 0; text-align: end }
