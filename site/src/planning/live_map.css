.map { position: relative; overflow: hidden; border-radius: 12px; background: var(--rock); color: #f7efe9 }

.player {
  display: flex;
  align-items: center;
  gap: 0.75rem;
  padding: 0.5rem 0.75rem;
  background: #0006;
}

.player input { flex: 1; min-width: 0 }
.clock { font-size: 1.25rem }
.so-far { min-width: 6.5rem; text-align: end; color: #cdbdb3 }

/* The zoom buttons would cover a corner of the map, so they go at the end of the player's bar. */
.map :global(.zoomable) { position: static }

@media (min-width: 601px) {
  .player { padding-inline-end: 9.5rem }
}

/* A phone's bar has no room for them, so there they get a row of their own. */
@media (max-width: 600px) {
  .map :global(.zoomable-buttons) { position: static; justify-content: end; padding: 0.5rem 0.75rem 0; background: #0006 }
}
