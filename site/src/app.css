.page { max-width: 112rem; margin-inline: auto; padding: 0 1.25rem 2rem }

.bar {
  display: flex;
  flex-wrap: wrap;
  align-items: center;
  gap: 0.25rem 0.75rem;
  margin-bottom: 0.9rem;
  padding-block: 0.6rem;
  border-bottom: 1px solid var(--border);
}

hgroup { display: grid; gap: 0 }
h1 { margin: 0; font-size: 1.15rem; line-height: 1.2 }
hgroup p { margin: 0; color: var(--muted-foreground); font-size: 0.9rem }
.tools { display: flex; align-items: center; gap: 0.25rem; margin-inline-start: auto }
.screens { margin-inline-start: 1.5rem; border: 0; box-shadow: none; font-size: 1.05rem }

@media (max-width: 640px) {
  .page { padding-inline: 0.75rem }
  hgroup { width: calc(100% - 4rem) }
  .bar { column-gap: 0.5rem }
  .screens { margin: 0; font-size: 1rem }
  .tools { gap: 0 }
}

@media print {
  .bar { display: none }
}

.alert { margin-bottom: 1rem }
