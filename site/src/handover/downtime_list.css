.words { display: block; min-width: 6rem; overflow-wrap: anywhere; white-space: normal }
p { margin: 0 }
