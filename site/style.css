@import "stet/look";

@palette { color: #0f6fb8; gray: cool }

/* The diagram is a dark mimic panel in both the light and the dark theme. */
:root {
  --sheet: #0c1c2e;
  --metal: #1d344d;
  --pipe: #46607c;
  --ink: #e3edf7;
  --faint-ink: #9fb5cb;
  --go: #3ddc97;
  --stop: #ff5d6c;
  --mark: #ffd75e;
  --seized: #ffa45e;
}

.water-raw { --water: #2f8cff }
.water-filtered { --water: #1fcfe0 }
.water-dirty { --water: #d08a35 }

.app { display: grid; grid-template: auto minmax(0, 1fr) / minmax(0, 1fr); height: 100dvh }
.top { display: flex; flex-wrap: wrap; align-items: center; gap: 0 2rem; padding: 0.4rem 1rem; border-bottom: 1px solid var(--border) }
.top h1 { display: flex; align-items: center; gap: 0.5rem; margin: 0; font-size: 1.15rem }
.top h1 svg { color: var(--primary-text) }
.tools { margin-inline-start: auto }
.unreadable { flex-basis: 100%; align-items: center; margin: 0.4rem 0 0 }
.workspace { display: grid; grid-template: minmax(0, 1fr) / minmax(0, 1fr) 23.5rem; height: 100%; margin: 0; padding: 0 }

.panel > * { flex: none; margin: 0 }
.panel > dialog { margin: auto }
.panel h2 { font-size: 1.15rem; overflow-wrap: anywhere }
.panel h3 { font-size: 0.9rem }
.panel .list:empty { display: none }
.panel > .invitation { margin-top: auto }
.toolbar { --gap: 0.4rem; flex-wrap: nowrap }
.step-editor { --gap: 0.4rem; padding-top: 0.75rem; border-top: 1px solid var(--border) }
.picker, .play, .toolbar input { flex: 1; min-width: 0 }
.picker span { overflow: hidden; text-overflow: ellipsis; white-space: nowrap; font-weight: 600 }
.help { width: min(40rem, 100vw - 2rem); max-width: none }
.help .stack { --gap: 0.6rem }
[role=option] .badge { margin-inline-start: auto }

@media (max-width: 860px), print {
  .app, .workspace { display: block; height: auto }
  .top { column-gap: 0.5rem }
  .top [role=tablist] { order: 1; flex-basis: 100% }
}

/* On paper, a procedure or an isolation list is a checklist under a light diagram. */
@media print {
  :root { --sheet: white; --metal: white; --pipe: #9aa8b6; --ink: #111; --faint-ink: #444; --mark: #d99a00; --seized: #a84a00 }
  .top, .panel .toolbar, .step-editor, .panel > button, .sheet button { display: none }
}

@media screen {
  .paper-only { display: none }
}
