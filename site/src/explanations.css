.match { display: grid; grid-template-columns: repeat(auto-fit, minmax(min(16rem, 100%), 1fr)); gap: 1rem 2.5rem; padding: 1rem; border-radius: var(--radius); background: var(--muted) }
.advice { font-weight: 600 }
.folded { grid-column: 1 / -1; display: grid; gap: .4rem }
.setting-badges { display: flex; flex-wrap: wrap; gap: .3rem }
.match .badge:not(.warning) { background: var(--card) }
.misses { display: grid; grid-template-columns: repeat(auto-fill, minmax(min(17rem, 100%), 1fr)); gap: 1.5rem 2.5rem; margin: .75rem 0 0; padding: 0; list-style: none }
.misses li { display: grid; gap: .5rem; align-content: start }
details.card { padding-block: .4rem }
details.card[open] { padding-bottom: 1.25rem }
