.board { display: flex; flex-direction: column; min-width: 0; min-height: 0; background: var(--sheet); color: var(--ink) }

/* The banner's height is fixed, so that a new fault doesn't move a valve from under the pointer. */
.banner { flex: none; z-index: 1; height: 4.75rem; padding: 0.75rem 1rem 0; background: none; pointer-events: none }
.report { display: flex; gap: 0.5rem; align-items: start }
.finding { display: flex; gap: 0.6rem; align-items: center; margin: 0; padding: 0.55rem 0.9rem; border: 1px solid #3ddc9755; border-radius: var(--radius); background: #3ddc9714; color: var(--ink); line-height: 1.35 }
.finding :global(svg) { flex: none; color: var(--go) }
.fault { border-color: var(--stop); background: #352738 }
.fault :global(svg) { color: var(--stop) }
.hint, .caution { border-color: var(--pipe); background: #ffffff0d }
.hint :global(svg), .caution :global(svg) { color: var(--mark) }

/* Three faults or more don't fit side by side. */
.report:has(.finding:nth-of-type(3)) { flex-direction: column; gap: 0.2rem; font-size: 0.8rem }
.report:has(.finding:nth-of-type(3)) .finding { padding-block: 0.15rem }

/* And four or more don't fit in a column. */
.report:has(.finding:nth-of-type(4)) { flex-flow: row wrap }

.panel { display: flex; flex-direction: column; gap: 0.9rem; min-height: 0; padding: 1.1rem; overflow-y: auto; border-inline-start: 1px solid var(--border) }

@media screen and (max-width: 860px) {
  .board { height: calc(61vw + 16rem) }
  .banner { height: 6.5rem; padding-inline: 0.5rem; font-size: 0.8rem }
  .report { flex-direction: column; align-items: stretch; gap: 0.25rem }
  .finding { padding: 0.2rem 0.6rem }
  .panel { border: 0 }
}

@media print {
  .board { height: 13cm; print-color-adjust: exact }
  .panel { overflow: visible; border: 0 }
}
