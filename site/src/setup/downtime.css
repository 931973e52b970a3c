.named { display: flex; align-items: center; gap: 0.5rem }
.kind { flex: none; width: 2.6rem }
.ignored { display: block; white-space: normal }
