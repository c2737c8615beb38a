section.halves { display: grid; gap: 1rem 3rem }
section > div > h2 { margin-bottom: 0.75rem }
section > div:not(.card) > p + p { margin-top: 0.75rem }
section > p, section > div:not(.card) > p { max-width: 40rem; font-size: 1rem }
.card :global(.tape) { grid-template-columns: repeat(20, minmax(0, 1fr)); font-size: clamp(0.6rem, 2.4vw, 0.95rem); pointer-events: none }
