.entrants { display: flex; flex-wrap: wrap; gap: 0.5rem; padding: 0; list-style: none }
.entrants li { display: flex; align-items: center; gap: 0.5rem; max-width: 100%; margin: 0; padding: 0.3rem 0.9rem 0.3rem 0.3rem; border: 1px solid var(--border); border-radius: 2rem; background: var(--card) }
.name { overflow: hidden; text-overflow: ellipsis; white-space: nowrap }
