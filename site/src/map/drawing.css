.canvas {
  display: block;
  width: 100%;
  background:
    repeating-linear-gradient(176deg, #f4805e0d 0 14px, transparent 14px 37px, #fff1 37px 38px, transparent 38px 71px),
    var(--rock);
  user-select: none;
  --floor: #56463e;
  --wall: #0f0b09;
}

/* The sizes of text are in labels.stet and badges.stet, with the room that's kept for it. */
text { text-anchor: middle; fill: #f7efe9 }
.leftward text { text-anchor: end }
.rightward text { text-anchor: start }
.name { font-weight: 700 }
.name.junction { fill: #cdbdb3; font-weight: 400 }
.room { fill: #cdbdb3; font-style: italic }
.length { fill: #a8968b }
.state { fill: var(--stage) }

.wall { stroke: var(--wall); stroke-width: 26 }
.floor { stroke: var(--floor); stroke-width: 18; transition: stroke 0.2s }
.lanes { stroke: #a8968b; stroke-width: 2; stroke-dasharray: 10 10 }
[data-width="double"] .wall { stroke-width: 50 }
[data-width="double"] .floor { stroke-width: 42 }
[data-width="closed"] .floor { stroke-dasharray: 5 9 }
.shut .floor { stroke: #e5484d; stroke-dasharray: 12 8 }
[data-width="closed"] .length, .shut .length { fill: #ff9d8c }
.lit { --floor: #a5806a }

.chamber { fill: var(--floor); transition: fill 0.2s }
/* The unseen stroke makes a bend as easy to pick as a chamber. */
.bend { stroke: transparent; stroke-width: 38 }
.face { fill: #2e2420; stroke: color-mix(in srgb, var(--stage) 45%, var(--rock)); stroke-width: 6 }
.lit .face { fill: var(--floor) }
.progress { fill: none; stroke: var(--stage); stroke-width: 6 }
.tool { color: var(--stage); width: 26px; height: 26px }
.glow { fill: var(--stage); opacity: 0; transition: opacity 0.3s }
.worked .glow { opacity: 0.18 }

.machine, .tethers { pointer-events: none }
.tethers line { stroke: #cdbdb388; stroke-width: 2; stroke-linecap: round }
.aside { transition: translate 0.2s }
.machine rect { fill: var(--stage); stroke: var(--wall); stroke-width: 3 }
.machine text { fill: var(--on-stage); font-weight: 700 }
.held rect { stroke: #fff; stroke-dasharray: 5 4 }
.resting rect { fill: var(--rock); stroke: var(--stage) }
.resting text { fill: var(--stage) }
.stopped circle { fill: #fff }
.stopped path { stroke: var(--wall); stroke-width: 4 }

.route line { stroke: var(--stage); stroke-width: 7; stroke-linecap: round; stroke-dasharray: 8 14 }

@media (prefers-reduced-motion: no-preference) {
  .route line { animation: march 0.6s linear infinite }
}

@keyframes march { to { stroke-dashoffset: -22 } }
