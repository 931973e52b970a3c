.planning { display: grid; grid-template-columns: repeat(2, minmax(0, 1fr)); align-items: start; gap: 1.5rem }
.side, .details { display: grid; grid-template-columns: minmax(0, 1fr); gap: 1.25rem }
.watch { gap: 0.75rem }

/* The map and the timeline stay in view while the planner works down the other side. */
@media screen and (min-width: 1001px) {
  .watch { position: sticky; top: 0.75rem; max-height: calc(100dvh - 1.5rem); grid-auto-rows: max-content; overflow-y: auto }
}

@media (max-width: 1000px) {
  .planning { grid-template-columns: minmax(0, 1fr); gap: 1.25rem }
  .side { display: contents }
  .details { order: 1 }
}
