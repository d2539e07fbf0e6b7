.symbol { fill: none; stroke-linejoin: round; stroke-linecap: round }
.body { fill: var(--metal); stroke: var(--ink); stroke-width: 2; transition: fill 0.25s }
.solid { fill: var(--ink) }
.on .switched { fill: var(--go) }
.on .glyph { fill: var(--sheet) }

/* A valve's lever lies along the pipe when it's open and across it when it's shut, as a real one does. */
.lever { fill: var(--stop); stroke: var(--sheet); stroke-width: 1.5; rotate: 90deg; transition: rotate 0.25s, fill 0.25s }
.on .lever { fill: var(--ink); rotate: 0deg }

.rotor { stroke: var(--pipe); stroke-width: 2.5; stroke-dasharray: 2 2 }
.on .rotor { stroke: var(--sheet) }
.sand { fill: #c9a969 }
.grains { stroke: #7d6430; stroke-width: 3; stroke-dasharray: 0 9 }
.mesh { stroke: var(--ink); stroke-width: 2; stroke-dasharray: 2 5 }
.coil { stroke: #ff9d6b; stroke-width: 2.5 }
.joint { fill: var(--ink); stroke: var(--sheet); stroke-width: 2 }
.basin { fill: #1670b8; stroke: var(--ink); stroke-width: 3 }
.lanes { stroke: #8fd0ff; stroke-width: 2; stroke-dasharray: 3 5; opacity: 0.7 }
.grate { stroke: var(--ink); stroke-width: 2.5 }

@media (prefers-reduced-motion: no-preference) {
  .on .rotor { animation: turn 1s linear infinite }
}

@keyframes turn { to { rotate: 360deg } }
