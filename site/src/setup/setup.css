.setup { display: grid; grid-template-columns: minmax(0, 1fr); gap: 1.75rem; max-width: 80rem; margin-inline: auto }
.layout-editor { display: grid; grid-template-columns: minmax(0, 1fr) 20rem; align-items: start; gap: 1rem }

@media (max-width: 800px) {
  .layout-editor { grid-template-columns: minmax(0, 1fr) }
}
