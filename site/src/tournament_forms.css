.pairs { display: grid; grid-template-columns: repeat(auto-fit, minmax(12.5rem, 1fr)); gap: 0.75rem 1rem }
.segmented { justify-self: start }
legend { font-family: var(--font-heading); font-size: 1.25rem; font-weight: 700 }
