div.steps { flex: 1; min-height: 8rem; margin-inline: -0.5rem; overflow-y: auto }
.stage { display: flex; align-items: center; gap: 0.6rem; width: 100%; padding: 0.35rem 0.5rem; border-radius: var(--radius); text-align: start; scroll-margin-block: 3rem }
.stage:hover { background: var(--muted) }
.stage[aria-current] { background: color-mix(in srgb, var(--primary) 14%, transparent) }
.count { display: grid; flex: none; place-items: center; width: 1.6rem; height: 1.6rem; border-radius: 50%; background: var(--muted); font-size: 0.78rem; font-weight: 600 }
[aria-current] .count { background: var(--primary); color: var(--primary-foreground) }
.words { display: grid; flex: 1; line-height: 1.3; overflow-wrap: anywhere }
.lock-off { font-weight: 600 }
.result { flex: none; color: light-dark(#14804a, var(--go)) }
.failed .result { color: light-dark(#c62839, var(--stop)) }
.ending { margin: 0.5rem; font-size: 0.85rem }

/* The sortable rows are flat, and the first row is indented past where their handles are. */
.steps :global(ul) { gap: 0 }
.steps :global(li) { display: grid; grid-template-columns: 1.75rem minmax(0, 1fr); gap: 0; margin: 0; padding: 0; border: 0; background: var(--background) }
.steps > .stage { width: calc(100% - 1.75rem); margin-inline-start: 1.75rem }

@media screen and (max-width: 860px) {
  div.steps { flex: none; max-height: 45vh }
}

/* A box to tick takes the place of the page's own check mark. */
@media print {
  div.steps { columns: 2; overflow: visible }
  .steps :global(ul), .steps :global(li) { display: block }
  .steps :global(li > button:not(.stage)), .result { display: none }
  .steps .stage { width: 100%; margin: 0; background: none; break-inside: avoid }
  .steps .count { background: none; color: inherit }
  .stage::before { content: ""; width: 1rem; height: 1rem; border: 1px solid }
}
