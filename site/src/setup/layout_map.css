.layout { overflow: hidden; border-radius: 12px }
.pickable { cursor: pointer; outline: none }
.pickable:hover, .pickable:focus-visible { filter: brightness(1.35) }
.pickable:focus-visible { --wall: #fff }
.pickable[aria-pressed="true"] { filter: drop-shadow(0 0 6px #ffd9c7) }
.movable { cursor: grab }

/* A finger that lands on a place drags it, and doesn't scroll the page. */
.layout :global(.canvas) { touch-action: pinch-zoom }
