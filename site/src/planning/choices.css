.job { display: flex; align-items: center; gap: 0.5rem }
.job div { min-width: 7rem; overflow-wrap: anywhere; white-space: normal }
.job div, .total { display: grid; line-height: 1.25 }
small { color: var(--muted-foreground); font-weight: 400 }
.best { color: var(--success); font-weight: 700 }
.loss { color: var(--destructive) }
.choices :global(td) { padding-block: 0.3rem }
