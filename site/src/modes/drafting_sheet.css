g.movable[role=button] { cursor: grab }
.pipe-handle { fill: none; stroke: transparent; stroke-width: 19; stroke-linejoin: round; outline: none; cursor: pointer }
.pipe-handle:hover, .pipe-handle:focus-visible { stroke: #ffffff44 }
.pipe-handle[aria-pressed=true] { stroke: #ffffff88 }
.cover { fill: transparent }
