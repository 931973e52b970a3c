.setup { display: grid; grid-template-columns: minmax(0, 1fr); gap: 1.75rem; max-width: 80rem; margin-inline: auto }
.layout-editor { display: grid; grid-template-columns: minmax(0, 1fr) 20rem; align-items: start; gap: 1rem }

@media (max-width: 800px) {
  .layout-editor { grid-template-columns: minmax(0, 1fr) }
}

.setup :global(.entries td) { padding-block: 0.3rem }
.setup :global(.entries :is(input:not([type="checkbox"]), select, [role="combobox"])) { width: 100%; min-width: 0 }
.shift { display: grid; grid-template-columns: repeat(2, minmax(0, 1fr)); gap: 0.6rem }
.shift h2 { grid-column: 1 / -1; margin: 0; font-size: 1.1rem }
.shift input { width: 100%; min-width: 0 }
