.states { container-type: inline-size; outline: none }
.state { display: grid; grid-template-columns: 1fr 1fr 5rem; gap: 0.5rem; align-items: center; padding-block: 0.6rem; border-bottom: 1px solid var(--border) }
.state > small { grid-column: 1 / -1 }
.state input, .state select { width: 100%; min-width: 0 }
.identity { display: flex; align-items: center; gap: 0.5rem }
.letter { display: grid; flex: none; place-items: center; width: 2rem; height: 2rem; border: 2px solid; border-radius: 50% }
.letter.share { border-color: var(--share); background: var(--share-soft) }
.letter.grab { border-color: var(--grab); background: var(--grab-soft) }
.tools { display: flex; align-items: center; justify-content: end }
.hint, .headings { font-size: 0.8rem }

@container (min-width: 40rem) {
  .state { grid-template-columns: minmax(0, 1.15fr) 10.5rem minmax(0, 1fr) minmax(0, 1fr) 5rem }
  .hint { display: none }
}

@container (max-width: 39.99rem) {
  .state { grid-template-columns: minmax(0, 1fr) minmax(0, 1fr) }
  .headings { display: none }
  .tools { grid-area: 1 / 2 }
  .segmented { grid-column: 1 / -1; justify-self: start }
}
