.run-sheet { break-inside: avoid; overflow-wrap: anywhere }
h4 { display: flex; align-items: center; gap: 0.5rem; margin: 0 0 0.4rem; font-size: 1rem }
ol { margin: 0; padding: 0; list-style: none }
li { display: flex; gap: 0.75rem; margin: 0; padding: 0.1rem 0.3rem; border-top: 1px solid var(--border); font-size: 0.93em }
.job { background: var(--well); font-weight: 700 }
.stop { font-style: italic; font-weight: 700 }
time { flex: none }
small { color: var(--muted-foreground); font-style: italic; font-weight: 400 }
p { margin: 0; padding: 0.25rem 0.3rem; border-top: 1px solid var(--foreground); font-size: 0.93em }
