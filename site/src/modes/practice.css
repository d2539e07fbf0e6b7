progress { width: 100% }
.score { display: grid; grid-template-columns: 3fr 2fr 2fr }
.score div { display: block }
.score dt { color: var(--muted-foreground); font-size: 0.8rem }
.score dd { margin: 0; font-size: 1.5rem; font-weight: 650; font-variant-numeric: tabular-nums }
.prompt p { min-height: 4.25rem; margin: 0 }
.done { padding-inline-start: 1.75rem; list-style: decimal }
.done li { padding-block: 0.15rem }
.done li:first-child span { font-weight: 600 }
.done small { display: block }
