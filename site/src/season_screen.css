.first-place { max-width: none; font-size: 1.25rem }
.champion { border-color: var(--primary); background: var(--selected) }

.to-come > li { flex-wrap: wrap; align-items: center }
.to-come > li > div { min-width: 12rem; overflow-wrap: anywhere }
