aside { --gap: 0.6rem; align-content: start; justify-content: normal }
h2 { margin: 0; font-size: 1.1rem; overflow-wrap: anywhere }
p { margin: 0 }
aside :global(> button) { width: 100%; height: auto; overflow-wrap: anywhere; white-space: normal }
