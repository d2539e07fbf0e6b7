polyline { fill: none; stroke-linejoin: round }

/* The gap breaks any pipe that this one crosses, so that they don't look joined. */
.gap { stroke: var(--sheet); stroke-width: 15 }
.wall { stroke: var(--pipe); stroke-width: 7 }
.water { stroke: var(--water); stroke-width: 9 }
.bubbles { stroke: white; stroke-width: 3.5; stroke-linecap: round; stroke-dasharray: 3 17; opacity: 0.9; pointer-events: none }
.glow { stroke-width: 23; stroke-linecap: round }
.zone { stroke: var(--mark) }
.danger-path { stroke: var(--stop) }

@media (prefers-reduced-motion: no-preference) {
  .bubbles { animation: stream 0.55s linear infinite }
}

@keyframes stream { to { stroke-dashoffset: -20 } }
