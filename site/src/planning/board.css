.hint { min-height: 1.5em; color: var(--muted-foreground) }
.hint.active { color: var(--foreground); font-weight: 700 }
.hint.refused { color: var(--destructive) }

.stages { display: grid; grid-template-columns: repeat(3, minmax(0, 1fr)); gap: 0.5rem }
.stage { display: flex; flex-direction: column; border-radius: 10px; background: color-mix(in srgb, var(--stage) 13%, var(--background)) }

.stage h2 {
  display: flex;
  align-items: center;
  gap: 0.4rem;
  padding: 0.45rem 0.6rem;
  border-radius: 10px 10px 0 0;
  background: var(--stage);
  color: var(--on-stage);
  font-size: 1rem;
  white-space: nowrap;
}

.count { margin-inline-end: auto; padding-inline: 0.5rem; border-radius: 1rem; background: #fff8 }
.cards { position: relative; flex: 1; min-height: 13rem; padding: 0.4rem; align-content: start; gap: 0.4rem }

.cards :global(> li) {
  align-items: start;
  gap: 0;
  padding: 0.4rem 0.5rem 0.5rem 0;
  border-radius: var(--radius);
  background: var(--card);
  box-shadow: 0 1px 2px #0003;
}

/* A long column scrolls, so that the comparison below the board stays in reach. */
@media screen and (min-width: 601px) {
  .cards { max-height: max(28rem, 55dvh); overflow-y: auto }
  .cards :global(> li) { flex: none }
}

/* Beside the map in a small window, a column has room for its count or its arrow, but not both. */
@media (min-width: 1001px) and (max-width: 1150px) {
  .stage h2 :global(> svg:last-child) { display: none }
}

@media (max-width: 600px) {
  .hint { min-height: 3em }
  .stages { grid-template-columns: minmax(0, 1fr) }
  .cards { min-height: 3.5rem }
}
