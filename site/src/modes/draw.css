.kinds { display: grid; grid-template-columns: repeat(5, 1fr); gap: 0.25rem; padding-bottom: 0.75rem; border-bottom: 1px solid var(--border) }
.kinds button { display: grid; align-content: start; justify-items: center; gap: 0.25rem; padding: 0.3rem; border-radius: var(--radius); font-size: 0.75rem; line-height: 1.15; text-align: center }
.kinds button:hover { background: var(--muted) }
.kinds button[aria-pressed=true] { background: var(--primary); color: var(--primary-foreground) }
.kinds svg { width: 3.25rem; height: 3.25rem; padding: 0.4rem; border-radius: var(--radius); background: var(--sheet) }
.naming { display: grid; grid-template-columns: 1fr 2fr; gap: 0.6rem }
