.sheet { position: relative; min-height: 0; flex: 1; user-select: none; background: none }
.sheet :global(.zoomable-frame) { background: none; border: 0; border-radius: 0 }
.sheet svg { margin-inline: auto }
.dot { fill: var(--pipe); opacity: 0.55 }
.paper { pointer-events: none }

.legend { display: flex; flex-wrap: wrap; justify-content: center; gap: 0.2rem 1.25rem; margin: 0; padding: 0.5rem 1rem 0.75rem; color: var(--faint-ink); font-size: 0.8rem }
.legend li { display: flex; align-items: center; gap: 0.4rem; margin: 0 }
.legend svg { width: 1.4rem }
.swatch { width: 1.4rem; height: 0.4rem; border-radius: 1rem; background: var(--water, var(--pipe)) }
