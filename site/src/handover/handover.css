.sheet { display: grid; grid-template-columns: minmax(0, 1fr); gap: 1.5rem; max-width: 62rem; margin-inline: auto }
header { display: flex; flex-wrap: wrap; align-items: center; justify-content: space-between; gap: 0.75rem }
h2 { margin: 0; font-size: 1.5rem }
h3 { margin: 0 0 0.4rem; font-size: 1.1rem; break-after: avoid }
p { margin: 0 0 0.75rem; break-after: avoid }
.run-sheets { display: grid; grid-template-columns: repeat(auto-fill, minmax(min(23rem, 100%), 1fr)); gap: 1.5rem 2rem }

@media screen and (min-width: 700px) {
  .sheet { --background: var(--card); padding: 2rem 2.5rem; border: 1px solid var(--border); border-radius: 12px; background: var(--card) }
}

@media print {
  .sheet { font-size: 10pt }
  .buttons { display: none }
  /* On paper, a title's sorting arrow comes after it, and would push it off the tons below. */
  .sheet :global(th svg) { display: none }
  .run-sheets { grid-template-columns: repeat(2, minmax(0, 1fr)) }
}
