.due { display: inline-flex; align-items: center; gap: 0.5rem }
.name { display: block; min-width: 5rem; overflow-wrap: anywhere; white-space: normal }
.no-way-in { display: block }
