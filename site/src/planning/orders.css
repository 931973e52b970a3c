.orders { gap: 0 }
.orders :global(> li) { padding: 0.2rem 0; border: 0; border-top: 1px solid var(--border); border-radius: 0; background: var(--background); box-shadow: none }
.order { display: flex; flex: 1; align-items: center; gap: 0.5rem; min-width: 0 }
.what { display: flex; flex: 1; flex-wrap: wrap; align-items: baseline; gap: 0 0.6rem; overflow-wrap: anywhere }
.what strong { min-width: 8.5rem }
small:not(.danger) { color: var(--muted-foreground) }
