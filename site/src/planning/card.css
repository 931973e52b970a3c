.heading-card { display: grid; flex: 1; grid-template-columns: minmax(0, 1fr); gap: 0.1rem; min-width: 0; outline: none }
h3 { display: flex; justify-content: space-between; align-items: baseline; gap: 0.5rem; margin: 0; font-size: 1rem; overflow-wrap: anywhere }
h3 small { flex: none; color: var(--muted-foreground); font-weight: 400 }
.note { font-style: italic }
.since, .note { color: var(--muted-foreground); font-size: 0.86rem }
.offers { display: flex; flex-wrap: wrap; gap: 0.25rem; margin-top: 0.25rem }

.offer {
  display: flex;
  flex: 1 1 7rem;
  justify-content: space-between;
  gap: 0 0.4rem;
  height: auto;
  min-width: 0;
  min-height: 1.8rem;
  padding: 0.1rem 0.5rem;
  border: 0;
  background: color-mix(in srgb, var(--stage) 24%, transparent);
  box-shadow: none;
  font-size: 0.9rem;
}

.offer span { overflow-wrap: anywhere; text-align: start; white-space: normal }
.offer small { color: inherit; font-weight: 400 }
.offer:hover { background: var(--stage); color: var(--on-stage) }
.offer.stalled { background: var(--well); color: var(--muted-foreground) }
