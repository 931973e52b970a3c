.figures { display: flex; flex-wrap: wrap; justify-content: space-between; align-items: start; gap: 0.75rem 1.5rem; margin: 0 }
.figures div { display: grid }
dt { color: var(--muted-foreground); font-size: 0.9rem; font-weight: 400 }
dd { margin: 0; font-size: 1.5rem; font-weight: 700; line-height: 1.25 }
dd small { white-space: nowrap; color: var(--muted-foreground); font-size: 1rem; font-weight: 400 }
/* This keeps its line when it's empty, so that the board doesn't jump as jobs are planned. */
dd .running { display: block; min-height: 1lh; font-size: 0.9rem }
dd .no-way-in { display: block; font-size: 0.9rem }
dd .running:empty:has(+ .no-way-in) { display: none }
.main dd { min-width: 9rem; color: var(--primary-text); font-size: 2.4rem; line-height: 1 }

@media (max-width: 600px) {
  .figures { display: grid; grid-template-columns: repeat(2, minmax(0, 1fr)); gap: 0.5rem }
}
