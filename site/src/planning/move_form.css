form { display: flex; flex-flow: row wrap; align-items: center; gap: 0.5rem; max-width: none }
select { flex: 1 1 7rem; width: 0 }
