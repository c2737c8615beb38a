.watch { width: 68rem; max-width: calc(100vw - 1rem) }
select { max-width: 14rem }
button.link { display: inline-flex; align-items: center; gap: 0.4rem; padding-inline-start: 0.2rem; vertical-align: middle; text-decoration: none }
