.part { outline: none }
.part[role=button] { cursor: pointer }
.reach { fill: transparent; stroke-width: 2; transition: fill 0.15s }
.part[role=button]:hover .reach { fill: #ffffff22 }
.part:focus-visible .reach { fill: #ffffff33; stroke: white; stroke-width: 6 }
.mark { fill: #ffd75e22; stroke: var(--mark); stroke-width: 2.5 }
.chosen { fill: #ffffff22; stroke: white; stroke-width: 2.5; stroke-dasharray: 7 4 }
.alarm { fill: #ff5d6c44; stroke: var(--stop); stroke-width: 3 }

.label { text-anchor: middle; paint-order: stroke; stroke: var(--sheet); stroke-width: 4; stroke-linejoin: round }
.beside { text-anchor: start }
.before { text-anchor: end }
.tag { fill: var(--ink); font-size: 16px; font-weight: 700 }
.seized { fill: var(--seized); font-size: 14px; font-weight: 700 }
.seized-sign { fill: var(--seized); stroke: var(--sheet); stroke-width: 2.5; stroke-linecap: round }
.name { fill: var(--faint-ink); font-size: 12.5px }
.inside { stroke: none; --ink: white; --faint-ink: white }

@media (prefers-reduced-motion: no-preference) {
  .alarm { animation: throb 0.7s ease-in-out infinite alternate }
}

@keyframes throb { to { opacity: 0.4 } }

@media screen and (max-width: 560px) {
  .tag { font-size: 23px }
}
