g.movable[role=button] { cursor: grab }
.pipe-handle { fill: none; stroke: transparent; stroke-width: 19; stroke-linejoin: round; outline: none; cursor: pointer }
.pipe-handle:hover, .pipe-handle:focus-visible { stroke: #ffffff44 }
.pipe-handle[aria-pressed=true] { stroke: #ffffff88 }
.cover { fill: transparent }
.placing { cursor: copy }
.ghost-part { opacity: 0.85 }
.crowded { opacity: 0.25 }
.loose-pipe { stroke: var(--mark); stroke-width: 4; stroke-dasharray: 8 6; pointer-events: none }

/* The clear stroke makes a port easier to hit than it looks. */
.port { fill: #e08cff; stroke: transparent; stroke-width: 9; outline: none; cursor: crosshair }
.loose { fill: var(--mark); stroke: #ffd75e44 }
.port:hover, .port:focus-visible, .port[aria-pressed=true] { fill: var(--mark); stroke: var(--mark) }
