.map { overflow: hidden; border-radius: 12px; background: var(--rock); color: #f7efe9 }

.player {
  display: flex;
  align-items: center;
  gap: 0.75rem;
  padding: 0.5rem 0.75rem;
  background: #0006;
}

.player input { flex: 1; min-width: 0 }
.clock { font-size: 1.25rem }
.so-far { min-width: 6.5rem; text-align: end; color: #cdbdb3 }

/* The zoom buttons would cover a corner of so small a map. */
@media (max-width: 600px) {
  .map :global(.canvas) { padding-bottom: 2.75rem }
}
